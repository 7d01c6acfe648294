// The paper's bureaus, which an editor sets up.
import icons { Icon }
import ../../src/setup { ListedBureau }
import ./bureau_dialogs { NewBureauDialog, RenameBureauDialog }
import ./shell { Shell }

view SetupScreen() at "/bureaus" in Shell {
  live bureaus = await Server.setup.bureaus()
  var is_adding = false

  <title>"Bureaus"</title>
  <header>
    <hgroup>
      <h1>"Bureaus"</h1>
      <p>"Each bureau answers for the corrections in its own editions."</p>
    </hgroup>
    <button class="primary" on.click={@is_adding = true}>
      <Icon name={icons.plus}/>"New bureau"
    </button>
  </header>
  if @bureaus.is_empty() {
    <p class="empty">"There are no bureaus yet. Add one for each district office."</p>
  }
  <div class="card-grid">
    for bureau in @bureaus { <BureauCard bureau={bureau}/> }
  </div>
  if @is_adding { <NewBureauDialog on.close={@is_adding = false}/> }
}

view BureauCard(bureau: ListedBureau) {
  var is_renaming = false

  <article class="card stack">
    <div class="row">
      <h2>{bureau.name}</h2>
      <button
        class="ghost small end"
        aria-label="Rename {bureau.name}"
        on.click={@is_renaming = true}
      >
        "Rename"
      </button>
    </div>
    if @is_renaming {
      <RenameBureauDialog bureau={bureau} on.close={@is_renaming = false}/>
    }
  </article>
}
