// A correction's approved wording, and the editor's form for it.
import calls
import icons { Icon }
import time { Date }
import extra/diff_view
import extra/prose_diff
import widgets/toasts
import ../../share/days { date_text }
import ../../src/files { ComplaintFile, ListedWording }
import ../../src/rulings
import ./layout { Field }
import ./parts { TextArea }
import ./words { language_of }

pub view WordingSection(file: ComplaintFile) {
  var is_revising = false

  <section class="stack" aria-label="The correction">
    <div class="row">
      <h2>"The correction"</h2>
      if file.may_rule and not file.wordings.is_empty() and not @is_revising {
        <button class="small end" on.click={@is_revising = true}>
          <Icon name={icons.pencil}/>"Revise wording"
        </button>
      }
    </div>
    if file.wordings.last() is some(current) {
      <Clipping wording={current} first_paper={file.first_paper}/>
    } else if not file.may_rule {
      <p class="empty">"There's nothing to print until the standards editor approves a wording."</p>
    }
    if file.may_rule and (file.wordings.is_empty() or @is_revising) {
      <WordingForm file={file} on.start={@is_revising = true} on.close={@is_revising = false}/>
    }
    if file.wordings.size > 1 { <Revisions wordings={file.wordings}/> }
  </section>
}

// The wording, set as it might be in the paper.
pub view Clipping(wording: ListedWording, first_paper: Date?) {
  <figure class="clipping">
    <blockquote class="typed" lang={language_of(wording.text)}>{wording.text}</blockquote>
    <figcaption class="row">
      <small class="muted">
        "Wording {wording.version}, approved by {wording.approved_by} on {date_text(wording.approved_on)}"
      </small>
      <button class="ghost small end" on.click={await copy_wording(wording.text)}>
        <Icon name={icons.clipboard}/>"Copy"
      </button>
    </figcaption>
  </figure>
  if first_paper is some(date) {
    <p class="alert first-paper">
      "The paper of {date_text(date)} is the first that can carry it."
    </p>
  }
}

fn copy_wording(text: Str) {
  if await Clipboard.write(text) {
    toasts.show("The wording is copied.", kind: :success)
  } else {
    toasts.show("This browser won't copy it. Select the words and copy them by hand.", kind: :error)
  }
}

// `on.start` keeps the form open if another editor approves a wording while this one is typing.
view WordingForm(file: ComplaintFile, on.start, on.close) {
  live decision = calls.deciding_on(file.basis)
  live current = file.wordings.last()?.text
  live editions = file.editions.size.with_noun("edition", "editions")

  <form
    on.submit={
      await Server.rulings.approve(@decision.seen, form)
      await on.close()
    }
  >
    <TextArea
      class="wording-field"
      label="Wording, exactly as it should be printed"
      name="words"
      value={@current else ""}
      required
      on.input={on.start()}
    />
    <div class="date-field">
      <Field
        label="Days allowed, from 1 to 14"
        name="days_allowed"
        inputmode="numeric"
        value="3"
        required
        autocomplete="off"
        on.input={on.start()}
      />
    </div>
    if @current is none {
      <p class="muted">
        "{@editions} will be asked to print it. Check that the list below is complete."
      </p>
    } else {
      <p class="alert warning">
        "Printings of the present wording will stop counting. {@editions} will be asked to print the new one."
      </p>
    }
    <footer>
      if @current is not none {
        <button type="button" on.click={on.close()}>"Cancel"</button>
      }
      <button class="primary">"Approve wording"</button>
    </footer>
  </form>
}

view Revisions(wordings: [ListedWording]) {
  <details class="revisions">
    <summary>"How the wording changed"</summary>
    for i in reverse 1..wordings.size {
      <h3>"From wording {i} to wording {i + 1}"</h3>
      <diff_view.Prose
        before={prose_diff.from_text(wordings[i - 1].text)}
        after={prose_diff.from_text(wordings[i].text)}
        whole_text={true}
      />
    }
  </details>
}
