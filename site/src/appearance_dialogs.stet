// Listing where a story ran, and taking an appearance off the list.
import ../../share/days { date_text }
import ../../src/appearances
import ../../src/complaint { Appearance }
import ../../src/files { ComplaintFile }
import ../../src/intake { EditionChoice }
import ./layout { Field }
import ./parts { FormButtons, FormDialog, TextArea }

pub view ListAppearancesDialog(file: ComplaintFile, on.close) {
  live editions = Server.intake.editions()
  live listed = file.editions.flat_map(line => copy line.errors)
  live first_date = @listed.map(error => error.date).min()

  <FormDialog title="Where else did it run?" on.close={on.close()}>
    // allow(unchecked-edit): It only adds appearances, and suggests their date.
    <form
      on.submit={
        await Server.appearances.list(file.number, form)
        await on.close()
      }
    >
      <div class="date-field">
        <Field label="Date of the paper" name="date" type="date" value={@first_date} required/>
      </div>
      <p class="muted">"Enter the page for each edition that ran it. Leave the others blank."</p>
      <div class="page-entries">
        for i, edition in @editions else [] {
          <PageEntry row={i} edition={edition} listed={@listed}/>
        }
      </div>
      <FormButtons submit="Add to the list" on.cancel={on.close()}/>
    </form>
  </FormDialog>
}

view PageEntry(row: Int, edition: EditionChoice, listed: [Appearance]) {
  live pages = listed.filter(it => it.edition_id == edition.id).map(it => "{it.page}")

  <div>
    <label>
      <span class="two-lines">
        {edition.name}
        <small>
          if @pages.is_empty() {
            "{edition.bureau} bureau"
          } else {
            "Listed: page {@pages.join(", ")}"
          }
        </small>
      </span>
      <input
        name="lines[{row}].page"
        aria-label="Page in {edition.name}"
        inputmode="numeric"
        autocomplete="off"
      />
    </label>
    <input type="hidden" name="lines[{row}].edition_id" value={edition.id}/>
  </div>
}

pub view UnlistDialog(number: Int, edition_name: Str, error: Appearance, on.close) {
  <FormDialog title="Take this off the list?" on.close={on.close()}>
    <form
      on.submit={
        await Server.appearances.unlist(number, error, form)
        await on.close()
      }
    >
      <p>
        "{edition_name} won't owe a correction for page {error.page} of {date_text(error.date)}. "
        "If it's the last correction owed, the complaint will be resolved."
      </p>
      <TextArea label="Why" name="reason" required/>
      <FormButtons submit="Take it off" on.cancel={on.close()}/>
    </form>
  </FormDialog>
}
