// What's waiting for one person: a bureau's corrections to print, and an editor's complaints to
// rule on or chase. An editor's lists have the oldest complaint first, and a bureau's the most
// urgent.
import time { Date }
import server/backend { Now, User }
import ../share/days
import ./access { Viewer }
import ./complaint { Stage }
import ./files { ListedWording }
import ./ledger { EditionLine }
import ./roles { Role }
import ./state { State }
import ./summaries { Chase, Summary, chase, summary }

// One correction, and those of the viewer's editions that owe it.
pub data Job {
  key number: Int,
  headline: Text,
  wordings: List<ListedWording>,
  first_paper: Date?,
  lines: List<EditionLine>,
}

// By the earliest of its deadlines, and then by number. Those with no deadline come last.
fn Job.rank(self) -> (Int, Int) {
  earliest = @lines.filter_map(line => line.due?.day).min() else return (Int.max_value(), @number)
  (Int(earliest.day_number()), @number)
}

// `passed_on` has the bureau's latest complaints, so that it can tell its readers how they ended.
pub data BureauDesk { jobs: List<Job>, passed_on: List<Summary> }

pub data StandardsDesk {
  awaiting_wording: List<Summary>,
  being_corrected: List<Chase>,
  resolved_count: Int,
  has_editions: Bool,
}

// An editor who is posted to a bureau has both desks, and someone who has yet to be has neither.
pub data Desk { today: Date, bureau: BureauDesk? = none, standards: StandardsDesk? = none }

// It has a line for exactly the corrections that the bureau's own editions owe.
spec fn BureauDesk.is_true_of(self, db: State, bureau_id: Str, today: Date) -> Bool {
  @jobs.all_distinct(it => it.number)
    and (every job in @jobs { job.is_true_of(db, bureau_id, today) })
    and every number: Int {
      every id: Text {
        if is_owed_at(db, bureau_id, number, id) {
          any job in @jobs { job.number == number }
        }
      }
    }
}

spec fn Job.is_true_of(self, db: State, bureau_id: Str, today: Date) -> Bool {
  (every id: Text {
    @lines.any(it => it.id == id) == is_owed_at(db, bureau_id, @number, id)
  })
    and @lines.all_distinct(it => it.id)
    and not @lines.is_empty()
    and db.complaints.row(@number) is some(complaint)
    and files.are_wordings_of(@wordings, complaint)
    and every line in @lines { line.is_true_of(complaint, today) }
}

spec fn is_owed_at(db: State, bureau_id: Str, number: Int, edition_id: Str) -> Bool {
  db.is_owed(number, edition_id) and db.editions.row(edition_id)?.bureau_id == bureau_id
}

// It has exactly the complaints that are open, each with the editions that owe.
spec fn StandardsDesk.is_true_of(self, db: State, today: Date) -> Bool {
  lists_all_at(db, :awaiting_wording, @awaiting_wording)
    and lists_all_at(db, :being_corrected, @being_corrected.map(it => it.summary))
    and every it in @being_corrected { it.is_true_of(db, today) }
}

spec fn lists_all_at(db: State, stage: Stage, summaries: [Summary]) -> Bool {
  (every number: Int {
    summaries.any(it => it.number == number) == (db.complaints.row(number)?.stage() == stage)
  })
    and summaries.all_distinct(it => it.number)
    and every it in summaries { it.is_true_of(db) }
}

const passed_on_shown = 8

export query mine(user: User, db: State, now: Now) -> Desk {
  claim succeeds and result.today == days.date_at(now)
  claim succeeds and match db.postings.row(user.id) {
    some(id) => result.bureau is some(desk) and desk.is_true_of(db, id, days.date_at(now))
    none => result.bureau is none
  }

  claim succeeds
    and if user.role >= Role.editor.rank() {
      result.standards is some(desk) and desk.is_true_of(db, days.date_at(now))
    } else {
      result.standards is none
    }

  var desk = Desk { today: days.date_at(now) }
  viewer = access.viewer(db, user) catch _ { return desk }
  if viewer.bureau_id is some(id) { desk.bureau = bureau_desk(db, viewer, id, now) }
  if viewer.is_editor { desk.standards = standards_desk(db, viewer, desk.today) }
  desk
}

fn bureau_desk(db: State, viewer: Viewer, bureau_id: Str, now: Moment) -> BureauDesk {
  claim if viewer.bureau_id == bureau_id { result.is_true_of(db, bureau_id, days.date_at(now)) }

  open = access.numbers_at(db, viewer, :being_corrected)
  latest = db.complaints.all_with_key(it => it.source, bureau_id).reversed().limit(passed_on_shown)
  jobs = open.filter_map(number => job(db, viewer, number, now))
  prove if viewer.bureau_id == bureau_id { jobs.all_distinct(it => it.number) }
  BureauDesk {
    jobs: jobs.sorted_by(it => it.rank()),
    passed_on: latest.keys().map(number => summary(db, number)),
  }
}

fn job(db: State, viewer: Viewer, number: Int, now: Moment) -> Job? {
  claim if viewer.bureau_id is some(bureau_id) {
    if result is some(job) {
      job.number == number and job.is_true_of(db, bureau_id, days.date_at(now))
    } else {
      every id: Text { not is_owed_at(db, bureau_id, number, id) }
    }
  }

  complaint = db.complaint(number)
  var lines = List<EditionLine>()
  debtors = complaint.debtors()
  for at, id in debtors {
    invariant every it in lines {
      it.is_true_of(complaint, days.date_at(now))
        and debtors[..at].has(it.id)
        and db.editions.row(it.id)?.bureau_id == viewer.bureau_id
    }

    invariant lines.all_distinct(it => it.id)
    invariant every done in debtors[..at] {
      if db.editions.row(done)?.bureau_id == viewer.bureau_id { lines.any(it => it.id == done) }
    }

    if viewer.runs(db.edition(id)) { lines.push(ledger.line(db, viewer, complaint, id, now)) }
  }

  if lines.is_empty() { return none }
  Job {
    number,
    headline: complaint.report.headline,
    wordings: files.wordings(db, complaint),
    first_paper: complaint.first_paper(db.no_paper_days, days.date_at(now)),
    lines: lines.sorted_by(line => line.name[..]),
  }
}

fn standards_desk(db: State, viewer: Viewer, today: Date) -> StandardsDesk {
  claim result.is_true_of(db, today)

  open = access.numbers_at(db, viewer, :being_corrected)
  StandardsDesk {
    awaiting_wording: access.numbers_at(db, viewer, :awaiting_wording).map(it => summary(db, it)),
    being_corrected: open.map(it => chase(db, it, today)),
    resolved_count: access.numbers_at(db, viewer, :resolved).size,
    has_editions: db.editions.size() > 0,
  }
}
