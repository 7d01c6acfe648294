// Turning a complaint down, and reopening one that was.
import calls
import ../../src/files { ComplaintFile }
import ../../src/rulings
import ./parts { FormButtons, FormDialog, TextArea }

pub view DismissDialog(file: ComplaintFile, on.close) {
  live decision = calls.deciding_on(file.basis)

  <FormDialog title="Turn this complaint down?" on.close={on.close()}>
    <form
      on.submit={
        await Server.rulings.dismiss(@decision.seen, form)
        await on.close()
      }
    >
      <p>
        "No edition will be asked to print anything."
        if not file.duplicates.is_empty() { " That goes for its duplicates too." }
      </p>
      <TextArea label="Why, in words that a bureau can give the reader" name="reason" required/>
      <FormButtons submit="Mark as not upheld" on.cancel={on.close()}/>
    </form>
  </FormDialog>
}

pub view DismissedNotice(number: Int, reason: Str, may_reopen: Bool) {
  <div class="alert notice">
    <p class="typed"><b>"Not upheld. "</b> {reason}</p>
    if may_reopen {
      <button class="small" on.click={await Server.rulings.reopen(number)}>"Reopen it"</button>
    }
  </div>
}
