// The Bureaus screen: the paper's bureaus, editions and days with no paper, which an editor sets
// up.
import icons { Icon }
import widgets/menus
import ../../share/days { date_text }
import ../../src/no_paper
import ../../src/setup { ListedBureau, ListedEdition }
import ./bureau_dialogs { NewBureauDialog, RenameBureauDialog }
import ./edition_dialogs { EditEditionDialog, MovePageDialog, NewEditionDialog }
import ./no_paper_view { NoPaperSection }
import ./shell { Shell }
import ./words { corrections_page_text }

view SetupScreen() at "/bureaus" in Shell {
  live bureaus = await Server.setup.bureaus()
  live no_paper_days = await Server.no_paper.list()
  var is_adding = false

  <title>"Bureaus"</title>
  <header>
    <hgroup>
      <h1>"Bureaus"</h1>
      <p>"Each bureau answers for the corrections in its own editions."</p>
    </hgroup>
    <button class="primary" on.click={@is_adding = true}>
      <Icon name={icons.plus}/>"New bureau"
    </button>
  </header>
  if @bureaus.is_empty() {
    <p class="empty">"There are no bureaus yet. Add one for each district office."</p>
  }
  <div class="card-grid">
    for bureau in @bureaus { <BureauCard bureau={bureau} bureaus={@bureaus}/> }
  </div>
  <NoPaperSection listed={@no_paper_days}/>
  if @is_adding { <NewBureauDialog on.close={@is_adding = false}/> }
}

view BureauCard(bureau: ListedBureau, bureaus: [ListedBureau]) {
  var is_renaming = false
  var is_adding = false

  <article class="card stack">
    <div class="row">
      <h2>{bureau.name}</h2>
      <button
        class="ghost small end"
        aria-label="Rename {bureau.name}"
        on.click={@is_renaming = true}
      >
        "Rename"
      </button>
    </div>
    if bureau.editions.is_empty() { <p class="muted">"It has no editions yet."</p> }
    <ul class="list">
      for edition in bureau.editions { <EditionRow edition={edition} bureaus={bureaus}/> }
    </ul>
    <button class="small" aria-label="Add an edition to {bureau.name}" on.click={@is_adding = true}>
      <Icon name={icons.plus}/>"Add an edition"
    </button>
    if @is_adding {
      <NewEditionDialog bureau={bureau} on.close={@is_adding = false}/>
    }
    if @is_renaming {
      <RenameBureauDialog bureau={bureau} on.close={@is_renaming = false}/>
    }
  </article>
}

view EditionRow(edition: ListedEdition, bureaus: [ListedBureau]) {
  var today = days.date_at(Clock.now())
  var is_editing = false
  var is_moving = false

  <li>
    <div>
      {edition.details.name}
      <small>{corrections_page_text(edition.corrections_page.on(@today))}</small>
      for move in edition.corrections_page.moves.filter(it => it.since > @today) key move.since {
        <small>"{corrections_page_text(move.page)} from {date_text(move.since)}"</small>
      }
    </div>
    <menus.Menu class="ghost icon" aria-label="Change {edition.details.name}">
      view label() { <Icon name={icons.ellipsis}/> }
      <menus.MenuItem on.click={@is_editing = true}>"Edit name or bureau"</menus.MenuItem>
      <menus.MenuItem on.click={@is_moving = true}>"Move corrections page"</menus.MenuItem>
    </menus.Menu>
    if @is_editing {
      <EditEditionDialog edition={edition} bureaus={bureaus} on.close={@is_editing = false}/>
    }
    if @is_moving {
      <MovePageDialog edition={edition} on.close={@is_moving = false}/>
    }
  </li>
}
