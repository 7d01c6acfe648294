// The editions that ran a story, and where each of them stands.
import icons { Icon }
import ../../share/days { date_text, moment_text }
import ../../src/complaint { Appearance, Verdict }
import ../../src/files { ComplaintFile }
import ../../src/ledger { EditionLine, JudgedPrinting }
import ../../src/removals { Removal }
import ./appearance_dialogs { ListAppearancesDialog, UnlistDialog }
import ./edition_parts {
  DueNote, PageStrip, PageStripKey, RecordButton, Requirement, StandingBadge,
}
import ./extension_view { ExtendButton }
import ./printing_dialogs { StrikeOutDialog }
import ./words { language_of }

pub view Ledger(file: ComplaintFile) {
  var is_listing = false
  live corrected = file.editions.count(line => line.standing is :corrected)
  live editions = file.editions.size.with_noun("edition", "editions")

  <section class="stack" aria-label="Where it ran">
    <div class="row">
      <h2>"Where it ran"</h2>
      <p class="muted tally">
        if file.has_wording_in_force {
          "{@corrected} of {@editions} corrected"
        } else {
          "{@editions}"
        }
      </p>
      if file.may_rule {
        <button class="small end" on.click={@is_listing = true}>
          <Icon name={icons.plus}/>"List more editions"
        </button>
      }
    </div>
    <ul class="ledger" tabindex="-1">
      for line in file.editions { <LedgerRow file={file} line={line}/> }
    </ul>
    if file.has_wording_in_force { <PageStripKey/> }
    if @is_listing {
      <ListAppearancesDialog file={file} on.close={@is_listing = false}/>
    }
  </section>
}

view LedgerRow(file: ComplaintFile, line: EditionLine) {
  <li>
    <div class="two-lines">
      <h3>{line.name}</h3>
      <small>"{line.bureau} bureau"</small>
    </div>
    <div class="facts">
      <PageStrip line={line}/>
      for error in line.errors key (error.date, error.page) {
        <ErrorFact file={file} edition_name={line.name} error={error}/>
        if file.taken_off.first_where(it => it.appearance == error) is some(removal) {
          <TakenOff removal={removal}/>
        }
      }
      for judged in line.printings key (judged.printing.date, judged.printing.page) {
        <PrintingFact number={file.number} line={line} judged={judged}/>
      }
      <Requirement line={line}/>
    </div>
    <div class="outcome">
      if file.has_wording_in_force { <StandingBadge standing={line.standing}/> }
      <DueNote due={line.due}/>
      <RecordButton number={file.number} wordings={file.wordings} line={line} today={file.today}/>
      <ExtendButton number={file.number} line={line}/>
    </div>
  </li>
}

view ErrorFact(file: ComplaintFile, edition_name: Str, error: Appearance) {
  var is_asking = false

  <div class="fact">
    <Icon name={icons.circle_alert} class="danger"/>
    <p>"Error on page {error.page}, {date_text(error.date)}"</p>
    if file.may_rule {
      <button
        class="link"
        aria-label="Remove {edition_name}, page {error.page}"
        on.click={@is_asking = true}
      >
        "Remove"
      </button>
    }
    if @is_asking {
      <UnlistDialog
        number={file.number}
        edition_name={edition_name}
        error={error}
        on.close={@is_asking = false}
      />
    }
  </div>
}

view TakenOff(removal: Removal) {
  <div class="alert warning taken-off">
    <p>
      "Taken off " <a href="/complaints/{removal.number}">"#{removal.number}"</a>
      " by {removal.who} on {moment_text(removal.at)}"
    </p>
    <blockquote class="typed" lang={language_of(removal.reason)}>{removal.reason}</blockquote>
  </div>
}

table verdict_note(verdict: Verdict) -> Str {
  :counts      => ""
  :buried      => ": too far back"
  :old_wording => ": an earlier wording"
  :too_early   => ": before the error"
}

view PrintingFact(number: Int, line: EditionLine, judged: JudgedPrinting) {
  live printing = judged.printing
  var is_asking = false

  <div class="fact">
    match judged.verdict {
      :counts => <Icon name={icons.circle_check} class="success"/>
      :buried => <Icon name={icons.shovel} class="warning"/>
      else => <Icon name={icons.circle_slash} class="muted"/>
    }
    <p>
      "Printed on page {@printing.page}"
      if @printing.page == @printing.corrections_page { " (corrections page)" }
      ", {date_text(@printing.date)}{verdict_note(judged.verdict)}"
    </p>
    if line.may_strike_out {
      <button
        class="link"
        aria-label="Strike out {line.name}, page {@printing.page}"
        on.click={@is_asking = true}
      >
        "Strike out"
      </button>
    }
    if @is_asking {
      <StrikeOutDialog
        number={number}
        edition_name={line.name}
        printing={@printing}
        on.close={@is_asking = false}
      />
    }
  </div>
}
