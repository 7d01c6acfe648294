// A complaint's file, which is all that its screen shows.
import time { Date }
import server/backend { Now, User }
import ../share/days
import ./access { Viewer }
import ./account
import ./complaint { Complaint, Headline, Passage, Stage }
import ./history { HistoryLine, Stretch }
import ./intake { ReaderDetails }
import ./ledger { EditionLine }
import ./removals { Removal }
import ./rulings { Basis }
import ./state { State }

// What one reader said. `reader` is none if this viewer may not know who that was,
// and then they may not amend it either.
pub data Letter {
  key number: Int,
  headline: Headline,
  problem: Passage,
  source: Text,
  received_on: Date,
  reader: ReaderDetails?,
}

pub data ListedWording { key version: Int, text: Text, approved_by: Text, approved_on: Date }

// A duplicate was joined to `number`, which may since have been joined to another. `main_number` is
// where that ends, and `stage` is that complaint's.
pub data Join { number: Int, main_number: Int, stage: Stage }

pub data ComplaintFile {
  number: Int,
  today: Date,
  stage: Stage,
  letter: Letter,
  duplicates: List<Letter>,
  joined_to: Join?,
  reason_not_upheld: Text?,
  basis: Basis,
  wordings: List<ListedWording>,
  first_paper: Date?,
  editions: List<EditionLine>,

  // A duplicate's appearances that aren't listed where its joins end.
  taken_off: List<Removal>,

  // The latest lines, oldest first, and how many come before them.
  history: List<HistoryLine>,
  earlier_lines: Int,

  // Whether its editions have been asked to print a wording.
  has_wording_in_force: Bool,

  // Whether the viewer is an editor, and the complaint is neither joined nor turned down.
  may_rule: Bool,
}

export query open(user: User, db: State, now: Now, number: Int) -> ComplaintFile {
  claim succeeds == (access.may_read(db, user) and db.complaints.row(number) is not none)
  claim if succeeds {
    db.complaints.row(number) is some(saved)
      and result.stage == saved.stage()
      and are_wordings_of(result.wordings, saved)
      and result.first_paper == saved.first_paper(db.no_paper_days, days.date_at(now))
      and (every id: Text { result.editions.any(it => it.id == id) == saved.ran_in(id) })
      and every line in result.editions { line.is_true_of(saved, days.date_at(now)) }
  }

  // A duplicate's reader is told the true outcome, and their letter is in the main complaint's
  // file.
  claim if succeeds {
    (every other: Int {
      result.duplicates.any(it => it.number == other) == db.is_under(other, number)
    })
      and match result.joined_to {
        some(join) => db.shares_fate(number, join.main_number, join.stage)
        none => result.stage is not :joined
      }
  }

  // No reader is told "resolved" beside an error that was let off, without being told why.
  claim if succeeds {
    removals.are_all_of(result.taken_off, db, number, result.joined_to?.main_number else number)
  }

  // Nothing that a bureau writes in the history can make the file too large to open.
  claim if succeeds { result.history.size <= 100 }

  viewer = access.viewer(db, user)
  complaint = access.complaint(db, viewer, number)
  Stretch { lines, earlier } = history.stretch(db, number)
  ComplaintFile {
    number,
    today: days.date_at(now),
    stage: complaint.stage(),
    letter: letter(db, viewer, number),
    duplicates: db.duplicates_of(number).map(it => letter(db, viewer, it)),
    joined_to: joined_to(db, number),
    reason_not_upheld: if complaint.handling is :dismissed(reason) { reason } else { none },
    basis: rulings.basis(db, number, complaint),
    wordings: wordings(db, complaint),
    first_paper: complaint.first_paper(db.no_paper_days, days.date_at(now)),
    editions: ledger.lines(db, viewer, complaint, now),
    taken_off: removals.of(db, number),
    history: lines,
    earlier_lines: earlier,
    has_wording_in_force: complaint.has_wording_in_force(),
    may_rule: viewer.is_editor and complaint.handling is :active,
  }
}

// `count` is how many lines come before those that have been read.
export query earlier_history(user: User, db: State, number: Int, count: Int) -> Stretch {
  claim succeeds == (access.may_read(db, user) and db.complaints.row(number) is not none)

  _ = access.complaint(db, access.viewer(db, user), number)
  history.stretch(db, number, count)
}

fn letter(db: State, viewer: Viewer, number: Int) -> Letter {
  report = db.complaint(number).report
  Letter {
    number,
    headline: report.headline,
    problem: report.problem,
    source: db.source_name(report),
    received_on: report.received_on,
    reader: access.reader(viewer, db.stored_reader(number)).map(it => ReaderDetails(it)),
  }
}

fn joined_to(db: State, duplicate: Int) -> Join? {
  :joined(number) = db.complaint(duplicate).handling else return none
  main_number = db.main_of(duplicate)
  Join { number, main_number, stage: db.complaint(main_number).stage() }
}

// A bureau copies the last of these, and records its printing by that one's version.
pub spec fn are_wordings_of(listed: [ListedWording], complaint: Complaint) -> Bool {
  listed.size == complaint.wordings.size and every i, it in listed {
    it.version == i + 1
      and it.text == complaint.wordings[i].text
      and it.approved_on == complaint.wordings[i].approved_on
  }
}

// Oldest first.
pub fn wordings(db: State, complaint: Complaint) -> List<ListedWording> {
  claim are_wordings_of(result, complaint)

  var listed = List<ListedWording>()
  for i, wording in complaint.wordings {
    listed.push(ListedWording {
      version: i + 1,
      text: wording.text,
      approved_by: account.name_of(db, wording.approved_by),
      approved_on: wording.approved_on,
    })
  }

  listed
}
