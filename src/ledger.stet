// Where each affected edition stands on a complaint, as it's shown.
import ../share/pages { CorrectionsPage, Page }
import ./complaint { Appearance, Complaint, Standing }
import ./state { State }

pub data EditionLine {
  key id: Text,
  name: Text,
  bureau: Text,
  standing: Standing,
  errors: List<Appearance>,

  // The last ordinary page that would settle all that the edition owes. It's none once it has.
  last_page: Page?,
  corrections_page: CorrectionsPage,
}

// The editions that still owe the correction come first.
pub fn lines(db: State, complaint: Complaint) -> List<EditionLine> {
  all_lines = complaint.editions().map(id => line(db, complaint, id))
  all_lines.sorted_by(it => (it.standing is :corrected, it.name[..]))
}

pub fn line(db: State, complaint: Complaint, id: Str) -> EditionLine {
  edition = db.edition(id)
  EditionLine {
    id,
    name: edition.name,
    bureau: db.bureau_name(edition.bureau_id),
    standing: complaint.standing(id),
    errors: complaint.appearances.filter(it => it.edition_id == id).sorted_by(it => it.date),
    last_page: complaint.unanswered_in(id).map(error => error.page).min(),
    corrections_page: edition.corrections_page,
  }
}
