// Giving one edition longer to print a correction.
import ../../src/extensions
import ../../src/ledger { EditionLine }
import ./layout { Field }
import ./parts { FormButtons, FormDialog, TextArea }

pub view ExtendButton(number: Int, line: EditionLine) {
  var is_extending = false

  if line.may_extend and line.standing is not :corrected {
    <button class="small" aria-label="Extend {line.name}" on.click={@is_extending = true}>
      "Extend"
    </button>
  }
  if @is_extending {
    <ExtendDialog number={number} line={line} on.close={@is_extending = false}/>
  }
}

view ExtendDialog(number: Int, line: EditionLine, on.close) {
  <FormDialog title="Extend {line.name}'s deadline" on.close={on.close()}>
    <form
      on.submit={
        await Server.extensions.extend(number, line.id, form)
        await on.close()
      }
    >
      <div class="date-field">
        <Field label="Due in the paper of" name="until" type="date" required/>
      </div>
      <p class="muted">
        "Choose a day up to 30 days from today. If it has no paper, the next paper will do. "
        "A deadline that has ended won't move."
      </p>
      <TextArea label="Why" name="reason" required/>
      <FormButtons submit="Extend it" on.cancel={on.close()}/>
    </form>
  </FormDialog>
}
