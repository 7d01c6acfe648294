// Each bureau's record for a month: the deadlines that it met and missed, and what it buried.
import fields
import time { Date, YearMonth }
import unicode
import server/backend { Now, User }
import ../share/days
import ./access { Viewer }
import ./account
import ./state { State }

// A burial that's struck out is listed, but isn't counted.
pub type Outcome = met | missed | buried | struck_out(who: Text, reason: Text)

// One entry in a bureau's record.
data Mark { bureau_id: Text, date: Date, number: Int, edition_id: Text, outcome: Outcome }

pub data Tally { key id: Text, name: Text, met: Int, missed: Int, burials: Int }

pub Tally is fields.Fields

pub data MonthRecord { month: YearMonth, bureaus: List<Tally> }

// Every bureau, by name. With no month chosen, it's this one.
export query bureaus(user: User, db: State, now: Now, chosen: YearMonth?) -> MonthRecord {
  today = days.date_at(now)
  month = chosen else today.year_month()
  marks = marks_in(db, access.viewer(db, user), month, today)
  MonthRecord {
    month,
    bureaus: db.bureaus.all_by(it => it.name).keys().map(id => tally(db, id, marks)),
  }
}

fn tally(db: State, id: Str, marks: [Mark]) -> Tally {
  outcomes = marks.filter(it => it.bureau_id == id).map(it => it.outcome)
  Tally {
    id,
    name: db.bureau_name(id),
    met: outcomes.count(it => it is :met),
    missed: outcomes.count(it => it is :missed),
    burials: outcomes.count(it => it is :buried),
  }
}

// A mark as it's shown.
pub data RecordEntry { date: Date, number: Int, headline: Text, edition: Text, outcome: Outcome }

pub data BureauRecord { month: YearMonth, name: Text, entries: List<RecordEntry> }

// By date, complaint number and edition name. A day's burials come before its deadline.
export query entries(
  user: User,
  db: State,
  now: Now,
  bureau_id: Text,
  chosen: YearMonth?,
) -> BureauRecord {
  viewer = access.viewer(db, user)
  name = access.bureau(db, bureau_id).name
  today = days.date_at(now)
  month = chosen else today.year_month()
  own = marks_in(db, viewer, month, today).filter(it => it.bureau_id == bureau_id)
  listed = own.map(mark => entry(db, mark))
  BureauRecord {
    month,
    name,
    entries: listed.sorted_by(it => (it.date, it.number, unicode.name_key(it.edition))),
  }
}

fn entry(db: State, mark: Mark) -> RecordEntry {
  Mark { date, number, edition_id, outcome, .. } = mark
  headline =
    db.complaints.read(number, it => copy it.report.headline) else panic("no complaint is deleted")
  RecordEntry { date, number, headline, edition: db.edition(edition_id).name, outcome }
}

fn marks_in(db: State, _viewer: Viewer, month: YearMonth, today: Date) -> List<Mark> {
  numbers = db.complaints.all_with_key(it => it.due_in, (month.year, month.month)).keys()
  keys = db.burials.all_with_key(it => it.printed_in, (month.year, month.month)).keys()
  keys.map(key => burial_mark(db, key))
    + numbers.flat_map(number => deadline_marks(db, number, month, today))
}

fn burial_mark(db: State, key: (Int, Int)) -> Mark {
  burial = db.burials.get(key) else panic("the index has only saved burials")
  Mark {
    bureau_id: burial.bureau_id,
    date: burial.printing.date,
    number: key.0,
    edition_id: burial.printing.edition_id,
    outcome: match burial.strike {
      some(strike) => :struck_out(account.name_of(db, strike.by), strike.reason)
      none => :buried
    },
  }
}

fn deadline_marks(db: State, number: Int, month: YearMonth, today: Date) -> List<Mark> {
  db.complaint(number).results(month, today).map(((edition_id, date), is_met) => Mark {
    bureau_id: db.edition(edition_id).bureau_on(date),
    date,
    number,
    edition_id,
    outcome: if is_met { :met } else { :missed },
  })
}
