// The days with no paper, which an editor enters and removes.
import calls
import icons { Icon }
import widgets/dialog
import ../../share/days { date_text }
import ../../src/no_paper { NoPaperDay }
import ./layout { Field }
import ./parts { FormButtons, FormDialog }
import ./words { language_of }

pub view NoPaperSection(listed: [NoPaperDay]) {
  var is_entering = false

  <section class="stack no-paper" aria-label="Days with no paper" tabindex="-1">
    <div class="row">
      <h2>"Days with no paper"</h2>
      <button class="small end" on.click={@is_entering = true}>
        <Icon name={icons.plus}/>"Enter a day"
      </button>
    </div>
    <p class="muted">
      "A deadline that falls on one of these moves to the next day that has a paper, in every edition."
    </p>
    if listed.is_empty() {
      <p class="empty">"No such day has been entered."</p>
    } else {
      <ul class="list">
        for day in listed { <DayRow day={day}/> }
      </ul>
    }
    if @is_entering { <EnterDayDialog on.close={@is_entering = false}/> }
  </section>
}

view DayRow(day: NoPaperDay) {
  live decision = calls.deciding_on(day)

  fn remove() {
    if await dialog.confirm(
      "Remove {date_text(day.date)}?",
      detail: "Unless that day is over, the deadlines that it moved go back.",
      accept: "Remove it",
      is_destructive: true,
    ) {
      await Server.no_paper.remove(@decision.seen)
    }
  }

  <li>
    <div>{date_text(day.date)}<small lang={language_of(day.name)}>{day.name}</small></div>
    <button class="ghost small" aria-label="Remove {date_text(day.date)}" on.click={await remove()}>
      "Remove"
    </button>
  </li>
}

view EnterDayDialog(on.close) {
  <FormDialog title="Enter a day with no paper" on.close={on.close()}>
    <form
      on.submit={
        await Server.no_paper.enter(form)
        await on.close()
      }
    >
      <div class="field-row">
        <Field label="Date" name="date" type="date" required/>
        <Field label="Name, such as Holi" name="name" required autocomplete="off"/>
      </div>
      <p class="muted">"If that day is already over, the deadlines that ended on it won't move."</p>
      <FormButtons submit="Enter it" on.cancel={on.close()}/>
    </form>
  </FormDialog>
}
