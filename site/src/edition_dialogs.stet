// Adding an edition, editing one, and moving its corrections page.
import calls
import editing { Draft }
import ../../share/days
import ../../src/setup { ListedBureau, ListedEdition }
import ./layout { Field }
import ./parts { FormButtons, FormDialog }

pub view NewEditionDialog(bureau: ListedBureau, on.close) {
  <FormDialog title="Add an edition to {bureau.name}" on.close={on.close()}>
    <form
      on.submit={
        _ = await Server.setup.add_edition(bureau.id, form)
        await on.close()
      }
    >
      <Field label="Name" name="name" required autocomplete="off"/>
      <Field label="Corrections page, if it has one" name="corrections_page" inputmode="numeric"/>
      <FormButtons submit="Add edition" on.cancel={on.close()}/>
    </form>
  </FormDialog>
}

pub view EditEditionDialog(edition: ListedEdition, bureaus: [ListedBureau], on.close) {
  var draft = Draft.of(edition.details)

  <FormDialog title="Edit this edition" on.close={on.close()}>
    <form
      edits={edit @draft}
      key={edition.id}
      on.submit={
        await Server.setup.edit_edition(edition.id, form)
        await on.close()
      }
    >
      <Field label="Name" value={edit @draft.name} required autocomplete="off"/>
      <label>
        "Bureau"
        <select value={edit @draft.bureau_id}>
          for bureau in bureaus { <option value={bureau.id}>{bureau.name}</option> }
        </select>
      </label>
      <p class="muted">"If the edition changes bureau, the corrections that it owes go with it."</p>
      <FormButtons submit="Save" on.cancel={on.close()}/>
    </form>
  </FormDialog>
}

pub view MovePageDialog(edition: ListedEdition, on.close) {
  // Today's paper has been printed, with the page that its bureau was told to use.
  var tomorrow = days.date_at(Clock.now() + 24h)
  live decision = calls.deciding_on(edition.corrections_page)

  <FormDialog title="Move {edition.details.name}'s corrections page" on.close={on.close()}>
    <form
      on.submit={
        await Server.setup.move_corrections_page(edition.id, @decision.seen, form)
        await on.close()
      }
    >
      <Field label="New page, or blank for none" name="page" inputmode="numeric"/>
      <Field label="From the paper of" name="since" type="date" value={@tomorrow} required/>
      <p class="muted">
        "A move can start no sooner than tomorrow. It replaces any other from that day on."
      </p>
      <FormButtons submit="Move page" on.cancel={on.close()}/>
    </form>
  </FormDialog>
}
