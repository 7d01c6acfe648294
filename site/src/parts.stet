// Small views that several screens use.
import widgets/dialog
import ../../src/complaint { Stage }
import ./words { stage_title }

// A dialog around a form. A click outside doesn't close it, since that would hide what was typed.
pub view FormDialog(title: Str, on.close, children: view()) {
  <dialog.AlertDialog class="form-dialog" aria-label={title} on.close={on.close()}>
    <h2>{title}</h2>
    children()
  </dialog.AlertDialog>
}

pub view FormButtons(submit: Str, on.cancel) {
  <footer>
    <button type="button" on.click={on.cancel()}>"Cancel"</button>
    <button class="primary">{submit}</button>
  </footer>
}

pub view TextArea(label: Str, ...textarea) {
  <div><label>{label} <textarea ...></textarea></label></div>
}

pub view StageBadge(stage: Stage) {
  <span class="badge {stage_tone(stage)}">{stage_title(stage)}</span>
}

table stage_tone(stage: Stage) -> Literal {
  :awaiting_wording => "hue-4"
  :being_corrected  => "primary"
  :resolved         => "success"
  else              => "neutral"
}
