// The form with which a bureau passes on a reader's complaint.
import router
import ../../share/days
import ../../src/account { Me }
import ../../src/intake { EditionChoice }
import ./layout { Field }
import ./parts { TextArea }
import ./shell { Shell }

view IntakeScreen() at "/new-complaint" in Shell {
  live editions = await Server.intake.editions()
  live me = await Server.account.me()

  <title>"New complaint"</title>
  <header>
    <hgroup>
      <h1>"Pass on a complaint"</h1>
      <p>"Say where the reader saw it. The standards editor will list the other editions."</p>
    </hgroup>
  </header>
  if @editions.is_empty() {
    <p class="empty">"The standards editor has to set up the paper's editions first."</p>
  } else {
    <IntakeForm editions={@editions} me={@me}/>
  }
}

view IntakeForm(editions: [EditionChoice], me: Me) {
  var today = days.date_at(Clock.now())

  // allow(unchecked-edit): It only adds a complaint, and suggests an edition and today's date.
  <form
    class="card intake"
    on.submit={
      number = await Server.intake.pass_on(form)
      form.reset()
      router.push("/complaints/{number}")
    }
  >
    <h2>"The story"</h2>
    <Field label="Headline, as printed" name="headline" required autocomplete="off" autofocus/>
    <div class="field-row">
      <label>
        "Edition"
        <select name="edition_id">
          for edition in editions.sorted_by(it => not it.is_mine) {
            <option value={edition.id}>{edition.name}</option>
          }
        </select>
      </label>
      <Field label="Date of the paper" name="date" type="date" value={@today} required/>
      <Field label="Page" name="page" inputmode="numeric" required autocomplete="off"/>
    </div>
    <TextArea label="What the reader says is wrong" name="problem" required/>

    <h2>"The reader"</h2>
    <p class="muted">
      if me.is_editor { "Only the editors" } else { "Only your bureau and the editors" }
      " see these. Both may be left blank."
    </p>
    <div class="field-row">
      <Field label="Name" name="reader.name" autocomplete="off" data-never-store=""/>
      <Field label="Phone or address" name="reader.contact" autocomplete="off" data-never-store=""/>
    </div>
    if me.is_editor and me.bureau is some(name) {
      <label>
        <input type="checkbox" name="is_for_bureau"/>
        "The reader went to {name} bureau, so let its staff see these too"
      </label>
    }
    <footer><button class="primary">"Pass it on"</button></footer>
  </form>
}
