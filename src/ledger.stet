// Where each affected edition stands on a complaint, as it's shown.
import ../share/pages { CorrectionsPage, Page }
import ./access { Viewer }
import ./complaint { Appearance, Complaint, Printing, Standing, Verdict }
import ./state { State }

pub data JudgedPrinting { printing: Printing, verdict: Verdict }

pub data EditionLine {
  key id: Text,
  name: Text,
  bureau: Text,
  standing: Standing,
  errors: List<Appearance>,
  printings: List<JudgedPrinting>,

  // The last ordinary page that would settle all that the edition owes. It's none once it has.
  last_page: Page?,
  corrections_page: CorrectionsPage,
  may_record: Bool,
  may_strike_out: Bool,
}

// The editions that still owe the correction come first.
pub fn lines(db: State, viewer: Viewer, complaint: Complaint) -> List<EditionLine> {
  all_lines = complaint.editions().map(id => line(db, viewer, complaint, id))
  all_lines.sorted_by(it => (it.standing is :corrected, it.name[..]))
}

pub fn line(db: State, viewer: Viewer, complaint: Complaint, id: Str) -> EditionLine {
  edition = db.edition(id)
  printings = complaint.printings.filter(it => it.edition_id == id).sorted_by(it => it.date)
  EditionLine {
    id,
    name: edition.name,
    bureau: db.bureau_name(edition.bureau_id),
    standing: complaint.standing(id),
    errors: complaint.appearances.filter(it => it.edition_id == id).sorted_by(it => it.date),
    printings: printings.map(it => JudgedPrinting { printing: it, verdict: complaint.verdict(it) }),
    last_page: complaint.unanswered_in(id).map(error => error.page).min(),
    corrections_page: edition.corrections_page,
    may_record: complaint.is_due() and viewer.runs(edition),
    may_strike_out: complaint.is_due() and viewer.may_strike_out(edition),
  }
}
