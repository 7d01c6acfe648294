// What's waiting for one person: a bureau's corrections to print, and an editor's complaints to
// rule on or chase. Each list of work has the oldest complaint first.
import time { Date }
import server/backend { Now, User }
import ../share/days
import ./access { Viewer }
import ./files { ListedWording }
import ./ledger { EditionLine }
import ./state { State }
import ./summaries { Summary, summary }

// One correction, and those of the viewer's editions that owe it.
pub data Job {
  key number: Int,
  headline: Text,
  wordings: List<ListedWording>,
  lines: List<EditionLine>,
}

// `passed_on` has the bureau's latest complaints, so that it can tell its readers how they ended.
pub data BureauDesk { jobs: List<Job>, passed_on: List<Summary> }

pub data StandardsDesk {
  awaiting_wording: List<Summary>,
  being_corrected: List<Summary>,
  resolved_count: Int,
  has_editions: Bool,
}

// An editor who is posted to a bureau has both desks, and someone who has yet to be has neither.
pub data Desk { today: Date, bureau: BureauDesk? = none, standards: StandardsDesk? = none }

const passed_on_shown = 8

export query mine(user: User, db: State, now: Now) -> Desk {
  var desk = Desk { today: days.date_at(now) }
  viewer = access.viewer(db, user) catch _ { return desk }
  if viewer.bureau_id is some(id) { desk.bureau = bureau_desk(db, viewer, id, now) }
  if viewer.is_editor { desk.standards = standards_desk(db, viewer) }
  desk
}

fn bureau_desk(db: State, viewer: Viewer, bureau_id: Str, now: Moment) -> BureauDesk {
  open = access.numbers_at(db, viewer, :being_corrected)
  latest = db.complaints.all_with_key(it => it.source, bureau_id).reversed().limit(passed_on_shown)
  BureauDesk {
    jobs: open.filter_map(number => job(db, viewer, number, now)),
    passed_on: latest.keys().map(number => summary(db, number)),
  }
}

fn job(db: State, viewer: Viewer, number: Int, now: Moment) -> Job? {
  complaint = db.complaint(number)
  own = complaint.debtors().filter(id => viewer.runs(db.edition(id)))
  if own.is_empty() { return none }
  Job {
    number,
    headline: complaint.report.headline,
    wordings: files.wordings(db, complaint),
    lines: own
      .map(id => ledger.line(db, viewer, complaint, id, now))
      .sorted_by(line => line.name[..]),
  }
}

fn standards_desk(db: State, viewer: Viewer) -> StandardsDesk {
  StandardsDesk {
    awaiting_wording: access.numbers_at(db, viewer, :awaiting_wording).map(it => summary(db, it)),
    being_corrected: access.numbers_at(db, viewer, :being_corrected).map(it => summary(db, it)),
    resolved_count: access.numbers_at(db, viewer, :resolved).size,
    has_editions: db.editions.size() > 0,
  }
}
