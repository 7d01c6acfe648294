// What has been done to each complaint, and how that's put into words.
import time { Date }
import ../share/days { date_text }
import ./account
import ./complaint { Appearance, Passage, Printing, Report, Shift }
import ./state { State }

pub type Deed =
  | passed_on(Appearance)
  | listed(List<Appearance>)
  | unlisted(appearance: Appearance, reason: Passage)
  | approved(version: Int)
  | printed(Printing)
  | struck_out(printing: Printing, reason: Passage)
  | joined_to(main: Int)
  | took_in(duplicate: Int)
  | separated(duplicate: Int, main: Int)
  | dismissed(reason: Passage)
  | reopened
  | amended(earlier: Report)
  | noted(Passage)
  | extended(edition_id: Text, until: Date, reason: Passage)
  | shifted(Shift)

pub data Event { by: Text, at: Moment, deed: Deed }

// An event as it's shown. `quote` is whatever the person wrote, such as a reason.
pub data HistoryLine { who: Text, at: Moment, what: Text, quote: Text? }

// Some lines of a history, oldest first. `earlier` is how many come before them.
pub data Stretch { lines: List<HistoryLine>, earlier: Int }

// A history only grows, and any bureau can add to it, so it's never sent whole.
const lines_at_once = 100

// The last lines of the first `count`, or of the whole history if it has no more than that.
pub fn stretch(db: State, number: Int, count: Int = Int.max_value()) -> Stretch {
  claim result.lines.size <= 100

  end = max(0, min(count, db.history.count_under(number)))
  earlier = max(0, end - lines_at_once)
  Stretch {
    lines: List.filled_by(end - earlier, i => history_line(db, number, earlier + i)),
    earlier,
  }
}

fn history_line(db: State, number: Int, line: Int) -> HistoryLine {
  event = db.history.get((number, line)) else panic("a history's lines are numbered from 0")
  HistoryLine {
    who: account.name_of(db, event.by),
    at: event.at,
    what: sentence(db, event.deed),
    quote: quote(event.deed),
  }
}

fn sentence(db: State, deed: Deed) -> Text {
  match deed {
    :passed_on(seen) => "passed it on. The reader saw it in {place(db, seen)}"
    :listed(added) => "listed {added.map(it => place(db, it)).join("; ")}"
    :unlisted(appearance, _) => "took {place(db, appearance)} off the list"
    :approved(version) => "approved wording {version}"
    :printed(printing) => "recorded {printing_text(db, printing)}"
    :struck_out(printing, _) => "struck out {printing_text(db, printing)}"
    :joined_to(main) => "joined this to #{main}"
    :took_in(duplicate) => "joined #{duplicate} to this"
    :separated(duplicate, main) => "separated #{duplicate} from #{main}"
    :dismissed(_) => "didn't uphold it"
    :reopened => "reopened it"
    :amended(_) => "amended its details"
    :noted(_) => "added a note"
    :extended(id, until, _) => "gave {db.edition(id).name} until {date_text(until)}"
    :shifted(:off(date, next_paper)) => "entered {date_text(date)} as a day with no paper, which moved its deadlines to {date_text(next_paper)}"
    :shifted(:back(date)) =>
      "removed {date_text(date)} as a day with no paper, which put its deadlines back"
  }
}

fn quote(deed: Deed) -> Text? {
  match deed {
    :unlisted(_, reason) | :struck_out(_, reason) | :dismissed(reason) | :extended(_, _, reason) =>
      reason
    :amended(earlier) => "It had read: {earlier.headline}\n{earlier.problem}"
    :noted(note) => note
    else => none
  }
}

pub fn place(db: State, appearance: Appearance) -> Text {
  Appearance { edition_id, date, page } = appearance
  "{db.edition(edition_id).name}, page {page}, {date_text(date)}"
}

fn printing_text(db: State, printing: Printing) -> Text {
  Printing { edition_id, date, page, version, .. } = printing
  "wording {version} in {place(db, Appearance { edition_id, date, page })}"
}
