// Who may see and do what. An export that's only for editors takes `Staff`. Every other test of who
// the user is goes here.
import calls
import server/backend { Tx, User }
import server/private_rows { Private }
import ./complaint { Complaint, Reader, Stage }
import ./paper { Bureau, Edition }
import ./roles { Role }
import ./state { State }

// The rules would all hold if every request were refused, so the exports claim which ones they
// take. They say who is asking in these words, and not by the code below.

pub spec fn by_editor(tx: Tx) -> Bool { tx.role >= Role.editor.rank() }

pub spec fn is_on_staff(db: State, tx: Tx) -> Bool {
  by_editor(tx) or db.postings.row(tx.user_id) is not none
}

pub spec fn may_read(db: State, user: User) -> Bool {
  user.role >= Role.editor.rank() or db.postings.row(user.id) is not none
}

pub spec fn works_on(db: State, tx: Tx, edition_id: Str) -> Bool {
  db.editions.row(edition_id) is some(edition) and db.postings.row(tx.user_id) == edition.bureau_id
}

// An editor, or someone who is posted to a bureau. Only this module can make one.
pub check Viewer { pub readonly is_editor: Bool, pub readonly bureau_id: Text? }

pub fn is_editor(rank: Int) -> Bool { rank >= Role.editor.rank() }

pub fn viewer(db: State, user: User) -> Viewer { admit(db, user.id, user.role) }

// A mutation asks by its `tx`, since that's who the rules are proved about.
pub fn actor(db: State, tx: Tx) -> Viewer { admit(db, tx.user_id, tx.role) }

fn admit(db: State, user_id: Str, rank: Int) -> Viewer {
  claim succeeds == (rank >= Role.editor.rank() or db.postings.row(user_id) is not none)
  claim if succeeds {
    result.is_editor == (rank >= Role.editor.rank())
      and result.bureau_id == db.postings.row(user_id)
  }

  bureau_id = db.postings.get(user_id)
  if bureau_id is none and not is_editor(rank) {
    fail calls.forbidden("You aren't posted to a bureau yet. Ask the standards editor to post you.")
  }

  Viewer { is_editor: is_editor(rank), bureau_id }
}

pub fn bureau(db: State, id: Str) -> Bureau {
  db.bureaus.get(id) else fail calls.not_found("There's no such bureau.")
}

pub fn edition(db: State, id: Str) -> Edition {
  db.editions.get(id) else fail calls.not_found("There's no such edition.")
}

// Every viewer may see every complaint, since another bureau's may be about the same story.
pub fn complaint(db: State, _viewer: Viewer, number: Int) -> Complaint {
  db.complaints.get(number) else fail calls.not_found("There's no complaint #{number}.")
}

// Oldest first.
pub fn numbers_at(db: State, _viewer: Viewer, stage: Stage) -> List<Int> {
  claim every number: Int {
    result.has(number) == (db.complaints.row(number) is some(saved) and saved.stage() == stage)
  }

  claim result.all_distinct(it => it)

  db.complaints.all_with_key(it => it.stage, Int(stage)).keys()
}

// For a change that only makes sense while the complaint is being dealt with under its own number.
pub fn active_complaint(db: State, viewer: Viewer, number: Int) -> Complaint {
  saved = complaint(db, viewer, number)
  match saved.handling {
    :active => saved
    :dismissed(_) => fail calls.invalid("Complaint #{number} wasn't upheld, and is closed.")
    :joined(main) => fail calls.invalid("Complaint #{number} has been joined to #{main}.")
  }
}

pub fn complaint_to_amend(db: State, viewer: Viewer, number: Int) -> Complaint {
  saved = complaint(db, viewer, number)
  if viewer.is_editor or viewer.bureau_id == saved.report.bureau_id { return saved }
  fail calls.forbidden("Only the bureau that took this complaint, or an editor, can amend it.")
}

// The bureau that a new complaint is filed under, or none for the standards desk.
pub fn Viewer.taker(self, is_for_bureau: Bool) -> Text? {
  if @is_editor and not is_for_bureau { none } else { @bureau_id }
}

pub fn Viewer.runs(self, edition: Edition) -> Bool { @bureau_id == edition.bureau_id }

pub fn Viewer.may_strike_out(self, edition: Edition) -> Bool { @is_editor or @runs(edition) }

pub fn own_edition(db: State, viewer: Viewer, id: Str) -> Edition {
  saved = edition(db, id)
  if viewer.runs(saved) { return saved }
  owner = db.bureau_name(saved.bureau_id)
  fail calls.forbidden("Only {owner} bureau can record a printing for {saved.name}.")
}

// Returns none unless the viewer is an editor, or works at the bureau that took the complaint.
pub fn reader(viewer: Viewer, stored: Private<Reader>) -> read Reader? {
  from stored

  claim (result is not none) == (viewer.is_editor or viewer.bureau_id == some(stored.owner))

  if not viewer.is_editor and viewer.bureau_id != stored.owner { return none }
  stored.read(private_rows.read_as(stored.owner))
}
