@import "stet/look";

/* A sub-editor's blue pencil, on newsprint. Red is kept for errors. */
@palette { color: #1f4e8c; gray: warm }

/* What people type is mostly Hindi, so each stack has the Devanagari faces that devices come with. */
:root {
  --font-sans: system-ui, "Noto Sans Devanagari", "Nirmala UI", "Kohinoor Devanagari", sans-serif;
  --font-heading: Georgia, "Liberation Serif", "Noto Serif Devanagari", "Nirmala UI", serif;
  --radius: 6px;
}

/* Devanagari needs tall lines, and any letter spacing breaks the stroke that joins a word. */
h1, h2, h3 { line-height: 1.35; letter-spacing: normal; overflow-wrap: anywhere }
:is(.ledger, .letter, .history, .summaries, .debts, form, td) :is(p, h3) { margin: 0 }
.two-lines { display: grid; text-align: start; line-height: 1.35 }
.two-lines > small { color: var(--muted-foreground); font-weight: normal }

/* The frame */
.shell > header { border-bottom: 3px double var(--foreground) }
.brand { font-family: var(--font-heading); font-size: 1.2rem; white-space: nowrap }
.doorway { display: grid; gap: 1.5rem; max-width: 30rem; margin-inline: auto; padding: 10vh 1rem 2rem }
.doorway .sign-in { max-width: none }
.masthead { padding-block: .75rem; border-block: 3px double var(--foreground); text-align: center }
.masthead p { margin: 0 0 .25rem; font: bold clamp(2rem, 8vw, 3rem) / 1.2 var(--font-heading) }
.masthead small { letter-spacing: .2em; text-transform: uppercase }

/* Cards and dialogs */
.card-grid { display: grid; gap: 1rem; grid-template-columns: repeat(auto-fill, minmax(min(22rem, 100%), 1fr)) }
.card-grid > .card { align-content: start }
.card-grid > .card > button { justify-self: start; align-self: start }
.no-paper li > div { min-width: 0; overflow-wrap: anywhere }
.form-card { max-width: 28rem }
.form-dialog { width: 34rem }
.form-dialog > h2 { margin-bottom: 1rem }

/* Forms */
.intake { max-width: 46rem }
.intake h2:not(:first-child) { padding-top: 1rem; border-top: 1px solid var(--border) }
.date-field { max-width: 14rem }
.field-row { display: flex; flex-wrap: wrap; gap: 1rem; align-items: start }
.field-row > * { flex: 1 1 9rem; min-width: 0 }

/* A complaint's file */
.with-sidebar { display: grid; margin-top: 2rem; gap: 2rem 2.5rem; align-items: start }
.with-sidebar form { max-width: none }
.with-sidebar > * { --gap: 2rem; min-width: 0 }
.with-sidebar section { --gap: .75rem }
@media (min-width: 62rem) { .with-sidebar { grid-template-columns: 1fr 20rem } }
.typed { white-space: pre-line; overflow-wrap: anywhere; line-height: 1.6 }
.notice { display: flex; flex-wrap: wrap; gap: .5rem 1rem; align-items: center }
.notice > p { flex: 1 1 16rem; max-width: none; overflow-wrap: anywhere }
.form-dialog:has(.candidates, .page-entries) { width: 46rem }
.letter { display: grid; max-width: none; gap: .375rem; padding: .875rem 1rem; border-radius: var(--radius); background: var(--muted) }
.letter .reader { font-weight: 500; overflow-wrap: anywhere }
.note-form { gap: .5rem; margin-bottom: .5rem }
.note-form textarea { min-height: 2.5rem }
.note-form button { justify-self: end }
.history { margin: 0; padding: 0; list-style: none }
.history li { position: relative; margin: 0 0 0 .25rem; padding: 0 0 1rem 1rem; border-left: 1px solid var(--border) }
.history li::before { content: ""; position: absolute; top: .45rem; left: -4px; width: 7px; height: 7px; border-radius: 50%; background: var(--muted-foreground) }
.history li:last-child { padding-bottom: 0 }
.history blockquote { margin: .25rem 0 }

/* Where a story ran */
.ledger { margin: 0; padding: 0; border-top: 2px solid var(--foreground); list-style: none }
.ledger > li { display: flex; flex-wrap: wrap; gap: .5rem 1rem; align-items: start; margin: 0; padding-block: .875rem; border-bottom: 1px solid var(--border) }
.ledger > li > :first-child { width: 9rem; overflow-wrap: anywhere }
.facts { display: grid; flex: 1 1 18rem; gap: .25rem; min-width: 0 }
.fact { display: flex; gap: .5rem; align-items: baseline }
.fact > svg { flex: none; align-self: start; margin-top: .2rem }
.fact > .link { flex: none; color: var(--muted-foreground); font-size: .85em; font-weight: normal }
.taken-off { display: grid; gap: .25rem; overflow-wrap: anywhere }
.taken-off blockquote { margin: 0; color: inherit }
.standing { display: flex; gap: .5rem; align-items: baseline }
.due { font-size: .875rem; white-space: nowrap }
.due.danger { font-weight: 600 }
.requirement { font-weight: 600 }
.outcome { display: flex; flex-direction: column; gap: .5rem; align-items: end; min-width: 7.5rem; margin-inline-start: auto }
@media (max-width: 40rem) {
  .facts { order: 1; flex-basis: 100% }
}
.page-entries { display: grid; gap: .75rem 1rem; grid-template-columns: repeat(auto-fill, minmax(12rem, 1fr)) }
.page-entries label { display: flex; flex-direction: row-reverse; gap: .625rem; justify-content: flex-end; align-items: center }
.page-entries input { flex: none; width: 3.5rem; text-align: center }

/* A correction's wording */
.clipping { margin: 0; padding: 1rem 1.25rem .5rem; border: 1px solid var(--border); border-top: 4px solid var(--foreground); background: var(--card) }
.clipping blockquote { margin: 0 0 .5rem; padding: 0; border: 0; color: inherit; font: 1.15rem / 1.7 var(--font-heading) }
.first-paper { max-width: none; margin: 0 }
.wording-field { min-height: 6rem; font: 1.15rem / 1.7 var(--font-heading) }
.wording-choice label { align-items: start; font-weight: normal }
.revisions h3 { margin-block: .75rem .25rem }

/* An edition's pages. One that had both the error and its correction is half of each. */
.page-strip, .page-key {
  --error: light-dark(#b3261e, #d9534b);
  --counts: light-dark(#1d7044, #2f9360);
  --buried: #f2b632;
}
.page-strip { display: flex; flex-wrap: wrap; gap: 3px; margin-bottom: .25rem }
.page-strip span, .page-key span { border: 1px solid var(--border); border-radius: 2px; color: var(--muted-foreground) }
.page-strip span { width: 1.4rem; font-size: .7rem; line-height: 1.75rem; text-align: center }
:is(.page-strip, .page-key) .allowed { border-color: var(--counts); background: color-mix(in srgb, var(--counts) 14%, transparent); color: var(--foreground) }
:is(.page-strip, .page-key) .buried { border-color: transparent; background: var(--buried); color: #000 }
:is(.page-strip, .page-key) .error { border-color: transparent; background: var(--error); color: #fff }
:is(.page-strip, .page-key) .counts { border-color: transparent; background: var(--counts); color: #fff }
.page-strip .error.counts { background: linear-gradient(135deg, var(--error) 50%, var(--counts) 50%) border-box }
.page-key { display: flex; flex-wrap: wrap; gap: .25rem 1rem; margin: 0; padding: 0; color: var(--muted-foreground); font-size: .8rem }
.page-key li { display: flex; gap: .375rem; align-items: center; margin: 0 }
.page-key span { width: .7rem; height: .9rem }

/* The desk */
.summaries { margin: 0; padding: 0; border-top: 2px solid var(--foreground); list-style: none }
.summaries > li { display: flex; flex-wrap: wrap; gap: .5rem 1rem; align-items: start; margin: 0; padding-block: .875rem; border-bottom: 1px solid var(--border) }
.summary-title { flex: 1 1 16rem; gap: .125rem }
.headline { color: inherit; font: bold 1.1rem / 1.4 var(--font-heading); text-decoration: none; overflow-wrap: anywhere }
.headline:hover { color: var(--primary-text); text-decoration: underline }
.chips { display: flex; flex-basis: 100%; flex-wrap: wrap; gap: .375rem 1.25rem }
.chips .standing { flex-wrap: wrap; row-gap: 0 }
.progress { display: flex; gap: .5rem; align-items: center; white-space: nowrap }
.progress progress { width: 5rem }
.debts { display: grid; gap: .625rem; padding-block: .25rem }
.debts p { display: grid; gap: .125rem; align-items: baseline; justify-items: start }
td .headline { font-size: 1rem }
.job { display: grid; gap: .5rem; margin-block: .5rem 1rem }
.job .ledger { border-top: 0 }
.job .ledger > li { align-items: center; padding-block: .625rem }
.job .ledger > li > :first-child { width: 11rem }
.job .facts { gap: 0 }

/* The record */
.month-picker { --gap: .375rem; flex-wrap: nowrap }
.struck-out { padding-block: .25rem }
.struck-out blockquote { margin: .25rem 0 0 }

/* Signing in */
.sign-in { width: 100%; max-width: 24rem; margin-inline: auto }
.signed-out { visibility: hidden }
.sign-in-again { width: 26rem; border: 0; background: none; box-shadow: none }
.sign-in-again[open] { display: grid; gap: 1rem }
.sign-in-again > .row { order: -1 }
.sign-in-again::backdrop { background: var(--background) }
