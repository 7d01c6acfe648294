// Recording where a correction was printed, and striking out a mistaken record.
import calls
import time { Date }
import widgets/toasts
import ../../share/advice { Advice }
import ../../share/days { date_text }
import ../../share/pages { Page }
import ../../src/complaint { Printing }
import ../../src/files { ListedWording }
import ../../src/ledger { EditionLine }
import ../../src/printings
import ./layout { Field }
import ./parts { FormButtons, FormDialog, TextArea }
import ./words { allowed_pages_text, language_of }

// `today` is the server's. By a device's clock that's behind, the advice would never be accepted.
pub view RecordDialog(
  number: Int,
  wordings: [ListedWording],
  line: EditionLine,
  today: Date,
  on.close,
) {
  live decision = calls.deciding_on(wordings.size)

  // These follow the fields. A tied field is read just as the form reads it, so the advice is about
  // the printing that will be sent.
  var typed_date: Date? = days.date_at(Clock.now())
  var typed_page: Page? = none
  var chosen_version: Int = wordings.size

  // The server saves nothing unless this is the verdict that the printing gets.
  live chosen_wording = wordings.get(@chosen_version - 1)
  live advice: Advice? = if @typed_date is some(date) and @chosen_wording is some(wording) {
    line.yardstick.advise(date, @typed_page, wording.version, wording.approved_on, today)
  } else {
    none
  }

  <FormDialog title="Record a printing in {line.name}" on.close={on.close()}>
    // allow(unchecked-edit): It only adds a printing, and suggests today and the latest wording.
    <form
      key={"{number} {line.id}"}
      on.submit={
        await Server.printings.record(number, line.id, @decision.seen, @advice, form)
        toasts.show("{line.name}'s printing is recorded.")
        await on.close()
      }
    >
      <div class="field-row">
        <Field label="Date of the paper" name="date" type="date" value={edit @typed_date} required/>
        <Field
          label="Page"
          name="page"
          inputmode="numeric"
          required
          autocomplete="off"
          autofocus
          value={edit @typed_page}
        />
      </div>
      if @advice is some(shown) and @chosen_wording is some(wording) {
        <PrintingAdvice line={line} wording={wording} advice={shown}/>
      }
      if line.has_missed {
        <p class="muted">
          "{line.name} missed a deadline. A paper that ran in time, in the words that were current then, can still meet it."
        </p>
      }
      <WordingChoice wordings={wordings} version={edit @chosen_version}/>
      <FormButtons submit="Record it" on.cancel={on.close()}/>
    </form>
  </FormDialog>
}

view PrintingAdvice(line: EditionLine, wording: ListedWording, advice: Advice) {
  match advice {
    :counts_on(last_page, corrections_page) => <p class="alert" role="status">
      "To count, it has to be on {allowed_pages_text(last_page, corrections_page)}."
    </p>
    :too_far_back(page) => <p class="alert warning" role="status">
      "Page {page} is too far back. It will be recorded as buried"
      if line.last_page is some(last_page) {
        allowed = allowed_pages_text(last_page, line.next_corrections_page)
        ", and {line.name} will have to print it again on {allowed}"
      }
      "."
    </p>
    :old_wording => <p class="alert warning" role="status">
      "Those aren't the current words, so it won't count."
    </p>
    :too_early => <p class="alert warning" role="status">
      "To count, it has to be in a later paper than the error."
    </p>
    :before_wording => <p class="alert warning" role="status">
      "That date is too early for wording {wording.version}, "
      "which was approved on {date_text(wording.approved_on)}."
    </p>
    :not_out_yet => <p class="alert warning" role="status">
      "That day's paper hasn't come out yet."
    </p>
  }
}

view WordingChoice(wordings: [ListedWording], edit version: Int) {
  <fieldset class="wording-choice" name="version">
    <legend>"The words that were printed"</legend>
    for wording in wordings.reversed() {
      is_current = wording.version == wordings.size
      <label>
        <input
          type="radio"
          name="version"
          value="{wording.version}"
          checked={@version == wording.version}
          on.change={@version = wording.version}
        />
        <span class="two-lines">
          <small>
            "Wording {wording.version}" if is_current { ", the current one" }
          </small>
          <span class="typed" lang={language_of(wording.text)}>{wording.text}</span>
        </span>
      </label>
    }
  </fieldset>
}

pub view StrikeOutDialog(number: Int, edition_name: Str, printing: Printing, on.close) {
  <FormDialog title="Strike out this printing?" on.close={on.close()}>
    <form
      on.submit={
        await Server.printings.strike_out(number, printing, form)
        await on.close()
      }
    >
      <p>
        "{edition_name}'s page {printing.page} of {date_text(printing.date)} will stop counting. "
        "It stays in the history."
      </p>
      <TextArea label="Why" name="reason" required/>
      <FormButtons submit="Strike it out" on.cancel={on.close()}/>
    </form>
  </FormDialog>
}
