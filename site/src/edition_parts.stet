// What's shown of one edition's part in a complaint, on its file and on the desk.
import time { Date }
import ../../share/due { Due }
import ../../share/pages
import ../../src/complaint { Standing }
import ../../src/files { ListedWording }
import ../../src/ledger { EditionLine }
import ./printing_dialogs { RecordDialog }
import ./words { allowed_pages_text, due_text }

pub table standing_look(standing: Standing) -> (Str, Literal) {
  :owed        => ("Owed", "danger")
  :old_wording => ("Old wording", "danger")
  :buried      => ("Buried", "warning")
  :corrected   => ("Corrected", "success")
}

pub view StandingBadge(standing: Standing) {
  (title, tone) = standing_look(standing)

  <span class="badge {tone}">{title}</span>
}

// Goes beside a standing. There's no deadline once it's corrected, or under the earliest wordings.
pub view DueNote(due: Due?) {
  shown = due else return

  <span class="due" class.danger={shown.is_overdue()}>"{due_text(shown)}"</span>
}

// Where the correction has to go, unless the edition has already put it there.
pub view Requirement(line: EditionLine) {
  last_page = line.last_page else return

  <p class="requirement">
    "Has to run on {allowed_pages_text(last_page, line.next_corrections_page)}"
  </p>
}

pub view RecordButton(number: Int, wordings: [ListedWording], line: EditionLine, today: Date) {
  var is_recording = false

  // A paper that ran in time can be recorded after a later one has settled it.
  if line.may_record and (line.standing is not :corrected or line.has_missed) {
    <button
      class="small"
      class.primary={line.standing is not :corrected}
      aria-label="Record #{number} in {line.name}"
      on.click={@is_recording = true}
    >
      "Record printing"
    </button>
  }
  if @is_recording {
    <RecordDialog
      number={number}
      wordings={wordings}
      line={line}
      today={today}
      on.close={@is_recording = false}
    />
  }
}

// The edition's pages from front to back, so that a buried correction can be seen at a glance. The
// words beside it say the same, so screen readers skip it.
pub view PageStrip(line: EditionLine) {
  live corrections_page = line.next_corrections_page
  live marked = line.errors.map(it => it.page) + line.printings.map(it => it.printing.page)
  live page_count = max(12, max(@marked.max() else 1, @corrections_page else 1))

  <div class="page-strip" aria-hidden="true">
    for page in 1..=@page_count {
      verdicts = line.printings.filter(it => it.printing.page == page).map(it => it.verdict)
      <span
        class.error={line.errors.any(it => it.page == page)}
        class.allowed={
          line.last_page is some(last) and pages.is_allowed(page, last, @corrections_page)
        }
        class.counts={verdicts.has(:counts)}
        class.buried={verdicts.has(:buried)}
      >
        "{page}"
      </span>
    }
  </div>
}

pub view PageStripKey() {
  <ul class="page-key" aria-hidden="true">
    <li><span class="error"></span>"Error"</li>
    <li><span class="allowed"></span>"Would count"</li>
    <li><span class="counts"></span>"Corrected"</li>
    <li><span class="buried"></span>"Buried"</li>
  </ul>
}
