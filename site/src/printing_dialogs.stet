// Recording where a correction was printed, and striking out a mistaken record.
import calls
import time { Date }
import widgets/toasts
import ../../share/days { date_text }
import ../../share/pages { Page }
import ../../src/complaint { Printing }
import ../../src/files { ListedWording }
import ../../src/ledger { EditionLine }
import ../../src/printings
import ./layout { Field }
import ./parts { FormButtons, FormDialog, TextArea }
import ./words { allowed_pages_text, language_of }

pub view RecordDialog(number: Int, wordings: [ListedWording], line: EditionLine, on.close) {
  live decision = calls.deciding_on(wordings.size)
  var today = days.date_at(Clock.now())

  // These follow the fields, to warn of a buried correction before it's saved. A tied field is read
  // just as the form reads it, so the warning is about the page that will be sent.
  var typed_date = @today
  var typed_page: Page? = none

  <FormDialog title="Record a printing in {line.name}" on.close={on.close()}>
    // allow(unchecked-edit): It only adds a printing, and suggests today and the latest wording.
    <form
      key={"{number} {line.id}"}
      on.submit={
        await Server.printings.record(number, line.id, @decision.seen, form)
        toasts.show("{line.name}'s printing is recorded.")
        await on.close()
      }
    >
      <div class="field-row">
        <Field
          label="Date of the paper"
          name="date"
          type="date"
          value={@today}
          required
          on.input={@typed_date = value}
        />
        <Field
          label="Page"
          name="page"
          inputmode="numeric"
          required
          autocomplete="off"
          autofocus
          value={edit @typed_page}
        />
      </div>
      <PageAdvice line={line} date={@typed_date} page={@typed_page}/>
      <WordingChoice wordings={wordings}/>
      <FormButtons submit="Record it" on.cancel={on.close()}/>
    </form>
  </FormDialog>
}

view PageAdvice(line: EditionLine, date: Date, page: Page?) {
  last_page = line.last_page else return
  corrections_page = line.corrections_page.on(date)
  allowed = allowed_pages_text(last_page, corrections_page)

  if page is some(typed) and not pages.is_allowed(typed, last_page, corrections_page) {
    <p class="alert warning" role="status">
      "Page {typed} is too far back. It will be recorded as buried, and {line.name} will have to print it again on {allowed}."
    </p>
  } else {
    <p class="alert" role="status">"To count, it has to be on {allowed}."</p>
  }
}

view WordingChoice(wordings: [ListedWording]) {
  <fieldset class="wording-choice" name="version">
    <legend>"The words that were printed"</legend>
    for wording in wordings.reversed() {
      is_current = wording.version == wordings.size
      <label>
        <input type="radio" name="version" value="{wording.version}" checked={is_current}/>
        <span class="two-lines">
          <small>
            "Wording {wording.version}" if is_current { ", the current one" }
          </small>
          <span class="typed" lang={language_of(wording.text)}>{wording.text}</span>
        </span>
      </label>
    }
  </fieldset>
}

pub view StrikeOutDialog(number: Int, edition_name: Str, printing: Printing, on.close) {
  <FormDialog title="Strike out this printing?" on.close={on.close()}>
    <form
      on.submit={
        await Server.printings.strike_out(number, printing, form)
        await on.close()
      }
    >
      <p>
        "{edition_name}'s page {printing.page} of {date_text(printing.date)} will stop counting. "
        "It stays in the history."
      </p>
      <TextArea label="Why" name="reason" required/>
      <FormButtons submit="Strike it out" on.cancel={on.close()}/>
    </form>
  </FormDialog>
}
