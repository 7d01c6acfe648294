// One complaint's file.
import ../../share/days { date_text }
import ../../src/files { Letter }
import ./history_view { History }
import ./ledger_view { Ledger }
import ./parts { StageBadge }
import ./shell { Shell }
import ./wording_view { WordingSection }
import ./words { language_of }

view ComplaintScreen(number: Int) at "/complaints/{number}" in Shell {
  live file = await Server.files.open(number)
  live headline = @file.letter.headline

  <title>"#{number} {@headline}"</title>
  <header>
    <hgroup>
      <p class="row kicker">"Complaint #{number}" <StageBadge stage={@file.stage}/></p>
      <h1 lang={language_of(@headline)}>{@headline}</h1>
    </hgroup>
  </header>
  <div class="with-sidebar">
    <div class="stack">
      <WordingSection file={@file}/>
      <Ledger file={@file}/>
    </div>
    <aside class="stack">
      <section class="stack" aria-label="What readers said">
        <h2>"What readers said"</h2>
        <LetterCard letter={@file.letter}/>
      </section>
      <History file={@file}/>
    </aside>
  </div>
}

view LetterCard(letter: Letter) {
  <article class="letter">
    <p class="typed" lang={language_of(letter.problem)}>{letter.problem}</p>
    if letter.reader is some(reader) {
      given = [copy reader.name, copy reader.contact].filter(it => not it.is_blank())
      <p class="reader">
        {if given.is_empty() { "No name given" } else { given.join(", ") }}
      </p>
    }
    <small class="muted">"{letter.source}, {date_text(letter.received_on)}"</small>
  </article>
}
