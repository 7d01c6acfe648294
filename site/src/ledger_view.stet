// The editions that ran a story, and where each of them stands.
import icons { Icon }
import ../../share/days { date_text }
import ../../src/complaint { Appearance }
import ../../src/files { ComplaintFile }
import ../../src/ledger { EditionLine }
import ./appearance_dialogs { ListAppearancesDialog, UnlistDialog }

pub view Ledger(file: ComplaintFile) {
  var is_listing = false

  <section class="stack" aria-label="Where it ran">
    <div class="row">
      <h2>"Where it ran"</h2>
      if file.may_rule {
        <button class="small end" on.click={@is_listing = true}>
          <Icon name={icons.plus}/>"List more editions"
        </button>
      }
    </div>
    <ul class="ledger" tabindex="-1">
      for line in file.editions { <LedgerRow file={file} line={line}/> }
    </ul>
    if @is_listing {
      <ListAppearancesDialog file={file} on.close={@is_listing = false}/>
    }
  </section>
}

view LedgerRow(file: ComplaintFile, line: EditionLine) {
  <li>
    <div class="two-lines">
      <h3>{line.name}</h3>
      <small>"{line.bureau} bureau"</small>
    </div>
    <div class="facts">
      for error in line.errors key (error.date, error.page) {
        <ErrorFact file={file} edition_name={line.name} error={error}/>
      }
    </div>
  </li>
}

view ErrorFact(file: ComplaintFile, edition_name: Str, error: Appearance) {
  var is_asking = false

  <div class="fact">
    <Icon name={icons.circle_alert} class="danger"/>
    <p>"Error on page {error.page}, {date_text(error.date)}"</p>
    if file.may_rule {
      <button
        class="link"
        aria-label="Remove {edition_name}, page {error.page}"
        on.click={@is_asking = true}
      >
        "Remove"
      </button>
    }
    if @is_asking {
      <UnlistDialog
        number={file.number}
        edition_name={edition_name}
        error={error}
        on.close={@is_asking = false}
      />
    }
  </div>
}
