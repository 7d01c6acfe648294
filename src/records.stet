// Each bureau's record for a month: the deadlines that it met and missed, and what it buried.
import fields
import time { Date, YearMonth }
import unicode
import server/backend { Now, User }
import ../share/days
import ./access
import ./account
import ./state { Burial, State }

// A burial that's struck out is listed, but isn't counted.
pub type Outcome = met | missed | buried | struck_out(who: Text, reason: Text)

// One entry in a bureau's record.
pub data Mark { bureau_id: Text, date: Date, number: Int, edition_id: Text, outcome: Outcome }

// Deadlines ended on its day, when its bureau had its edition, and they had its outcome.
pub spec fn Mark.is_for_deadlines(self, db: State, today: Date) -> Bool {
  db.complaints.row(@number) is some(complaint)
    and complaint.result_among(complaint.deadlines, @edition_id, @date, today) is some(is_met)
    and @outcome == (if is_met { Outcome.met } else { :missed })
    and db.editions.row(@edition_id)?.bureau_on(@date) == @bureau_id
}

spec fn Mark.is_for(self, db: State, number: Int, burial: Burial) -> Bool {
  @number == number
    and @bureau_id == burial.bureau_id
    and @date == burial.printing.date
    and @edition_id == burial.printing.edition_id
    and match burial.strike {
      some(strike) => @outcome == :struck_out(db.names.row(strike.by) else "", strike.reason)
      none => @outcome is :buried
    }
}

pub data Tally { key id: Text, name: Text, met: Int, missed: Int, burials: Int }

pub Tally is fields.Fields

spec fn Tally.adds_up(self, marks: [Mark]) -> Bool {
  own = marks.filter(it => it.bureau_id == @id)
  @met == own.count(it => it.outcome is :met)
    and @missed == own.count(it => it.outcome is :missed)
    and @burials == own.count(it => it.outcome is :buried)
}

pub data MonthRecord { month: YearMonth, bureaus: List<Tally> }

// Every bureau, by name. With no month chosen, it's this one.
export query bureaus(user: User, db: State, now: Now, chosen: YearMonth?) -> MonthRecord {
  claim succeeds == access.may_read(db, user)
  claim if succeeds {
    result.month == (chosen else days.date_at(now).year_month())
      and (every id: Text {
        result.bureaus.any(it => it.id == id) == (db.bureaus.row(id) is not none)
      })
      and every it in result.bureaus { it.adds_up(marks_in(db, result.month, days.date_at(now))) }
  }

  _ = access.viewer(db, user)
  today = days.date_at(now)
  month = chosen else today.year_month()
  marks = marks_in(db, month, today)
  MonthRecord {
    month,
    bureaus: db.bureaus.all_by(it => it.name).keys().map(id => tally(db, id, marks)),
  }
}

fn tally(db: State, id: Str, marks: [Mark]) -> Tally {
  claim result.id == id and result.adds_up(marks)

  own = marks.filter(it => it.bureau_id == id)
  Tally {
    id,
    name: db.bureau_name(id),
    met: own.count(it => it.outcome is :met),
    missed: own.count(it => it.outcome is :missed),
    burials: own.count(it => it.outcome is :buried),
  }
}

// A mark as it's shown.
pub data RecordEntry { date: Date, number: Int, headline: Text, edition: Text, outcome: Outcome }

pub RecordEntry is fields.Fields

pub data BureauRecord { month: YearMonth, name: Text, entries: List<RecordEntry> }

// By date, complaint number and edition name. A day's burials come before its deadline.
export query entries(
  user: User,
  db: State,
  now: Now,
  bureau_id: Text,
  chosen: YearMonth?,
) -> BureauRecord {
  claim succeeds == (access.may_read(db, user) and db.bureaus.row(bureau_id) is not none)
  claim if succeeds {
    result.month == (chosen else days.date_at(now).year_month())
      and is_permutation(
        result.entries,
        marks_in(db, result.month, days.date_at(now))
          .filter(it => it.bureau_id == bureau_id)
          .map(mark => entry(db, mark)),
      )
  }

  _ = access.viewer(db, user)
  name = access.bureau(db, bureau_id).name
  today = days.date_at(now)
  month = chosen else today.year_month()
  own = marks_in(db, month, today).filter(it => it.bureau_id == bureau_id)
  listed = own.map(mark => entry(db, mark))
  BureauRecord {
    month,
    name,
    entries: listed.sorted_by(it => (it.date, it.number, unicode.name_key(it.edition))),
  }
}

fn entry(db: State, mark: Mark) -> RecordEntry {
  claim result.date == mark.date and result.number == mark.number and result.outcome == mark.outcome
  claim db.editions.row(mark.edition_id)?.name == result.edition

  Mark { date, number, edition_id, outcome, .. } = mark
  headline =
    db.complaints.read(number, it => copy it.report.headline) else panic("no complaint is deleted")
  RecordEntry { date, number, headline, edition: db.edition(edition_id).name, outcome }
}

fn marks_in(db: State, month: YearMonth, today: Date) -> List<Mark> {
  burial_marks(db, month) + deadline_marks(db, month, today)
}

fn burial_marks(db: State, month: YearMonth) -> List<Mark> {
  claim every mark: Mark {
    result.has(mark)
      == (mark.date.year_month() == month and any key: (Int, Int) {
        db.burials.row(key) is some(burial) and mark.is_for(db, key.0, burial)
      })
  }

  found = db.burials.all_with_key(it => it.printed_in, (month.year, month.month)).to_list()
  found.map(((key, burial)) => burial_mark(db, key.0, burial))
}

fn burial_mark(db: State, number: Int, burial: Burial) -> Mark {
  claim result.is_for(db, number, burial)

  Mark {
    bureau_id: burial.bureau_id,
    date: burial.printing.date,
    number,
    edition_id: burial.printing.edition_id,
    outcome: match burial.strike {
      some(strike) => :struck_out(account.name_of(db, strike.by), strike.reason)
      none => :buried
    },
  }
}

fn deadline_marks(db: State, month: YearMonth, today: Date) -> List<Mark> {
  claim every mark: Mark {
    result.has(mark) == (mark.date.year_month() == month and mark.is_for_deadlines(db, today))
  }

  claim result.all_distinct(it => it)

  numbers = db.complaints.all_with_key(it => it.due_in, (month.year, month.month)).keys()
  var marks = List<Mark>()
  for at, number in numbers {
    invariant marks.all_distinct(it => it)
    invariant every mark: Mark {
      marks.has(mark)
        == (numbers[..at].has(mark.number)
          and mark.date.year_month() == month
          and mark.is_for_deadlines(db, today))
    }

    marks.extend(marks_on(db, number, month, today))
  }

  marks
}

fn marks_on(db: State, number: Int, month: YearMonth, today: Date) -> List<Mark> {
  claim every mark: Mark {
    result.has(mark)
      == (mark.number == number
        and mark.date.year_month() == month
        and mark.is_for_deadlines(db, today))
  }

  claim result.all_distinct(it => it)

  db.complaint(number).results(month, today).map(((edition_id, date), is_met) => Mark {
    bureau_id: db.edition(edition_id).bureau_on(date),
    date,
    number,
    edition_id,
    outcome: if is_met { :met } else { :missed },
  })
}
