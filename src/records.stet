// Each bureau's record for a month: the deadlines that it met and missed, and what it buried.
import fields
import time { Date, YearMonth }
import unicode
import server/backend { Now, User }
import ../share/days
import ./access
import ./account
import ./state { Burial, State }

// A burial that's struck out is listed, but isn't counted.
pub type Outcome = met | missed | buried | struck_out(who: Text, reason: Text)

// One entry in a bureau's record.
pub data Entry { bureau_id: Text, date: Date, number: Int, edition_id: Text, outcome: Outcome }

// Deadlines ended on its day, when its bureau had its edition, and they had its outcome.
pub spec fn Entry.is_for_deadlines(self, db: State, today: Date) -> Bool {
  db.complaints.row(@number) is some(complaint)
    and complaint.result_among(complaint.deadlines, @edition_id, @date, today) is some(is_met)
    and @outcome == (if is_met { Outcome.met } else { :missed })
    and db.editions.row(@edition_id)?.bureau_on(@date) == @bureau_id
}

spec fn Entry.is_for(self, db: State, number: Int, burial: Burial) -> Bool {
  @number == number
    and @bureau_id == burial.bureau_id
    and @date == burial.printing.date
    and @edition_id == burial.printing.edition_id
    and match burial.strike {
      some(strike) => @outcome == :struck_out(db.names.row(strike.by) else "", strike.reason)
      none => @outcome is :buried
    }
}

pub data Tally { key id: Text, name: Text, met: Int, missed: Int, burials: Int }

pub Tally is fields.Fields

spec fn Tally.adds_up(self, all_entries: [Entry]) -> Bool {
  own = all_entries.filter(it => it.bureau_id == @id)
  @met == own.count(it => it.outcome is :met)
    and @missed == own.count(it => it.outcome is :missed)
    and @burials == own.count(it => it.outcome is :buried)
}

pub data MonthRecord { month: YearMonth, bureaus: List<Tally> }

// Every bureau, by name. With no month chosen, it's this one.
export query bureaus(user: User, db: State, now: Now, chosen: YearMonth?) -> MonthRecord {
  claim succeeds == access.may_read(db, user)
  claim if succeeds {
    result.month == (chosen else days.date_at(now).year_month())
      and (every id: Text {
        result.bureaus.any(it => it.id == id) == (db.bureaus.row(id) is not none)
      })
      and every it in result.bureaus { it.adds_up(entries_in(db, result.month, days.date_at(now))) }
  }

  _ = access.viewer(db, user)
  today = days.date_at(now)
  month = chosen else today.year_month()
  all_entries = entries_in(db, month, today)
  MonthRecord {
    month,
    bureaus: db.bureaus.all_by(it => it.name).keys().map(id => tally(db, id, all_entries)),
  }
}

fn tally(db: State, id: Str, all_entries: [Entry]) -> Tally {
  claim result.id == id and result.adds_up(all_entries)

  own = all_entries.filter(it => it.bureau_id == id)
  Tally {
    id,
    name: db.bureau_name(id),
    met: own.count(it => it.outcome is :met),
    missed: own.count(it => it.outcome is :missed),
    burials: own.count(it => it.outcome is :buried),
  }
}

// An entry as it's shown.
pub data ListedEntry { date: Date, number: Int, headline: Text, edition: Text, outcome: Outcome }

pub ListedEntry is fields.Fields

pub data BureauRecord { month: YearMonth, name: Text, entries: List<ListedEntry> }

// By date, complaint number and edition name. A day's burials come before its deadline.
export query entries(
  user: User,
  db: State,
  now: Now,
  bureau_id: Text,
  chosen: YearMonth?,
) -> BureauRecord {
  claim succeeds == (access.may_read(db, user) and db.bureaus.row(bureau_id) is not none)
  claim if succeeds {
    result.month == (chosen else days.date_at(now).year_month())
      and is_permutation(
        result.entries,
        entries_in(db, result.month, days.date_at(now))
          .filter(it => it.bureau_id == bureau_id)
          .map(entry => listed_entry(db, entry)),
      )
  }

  _ = access.viewer(db, user)
  name = access.bureau(db, bureau_id).name
  today = days.date_at(now)
  month = chosen else today.year_month()
  own = entries_in(db, month, today).filter(it => it.bureau_id == bureau_id)
  listed = own.map(entry => listed_entry(db, entry))
  BureauRecord {
    month,
    name,
    entries: listed.sorted_by(it => (it.date, it.number, unicode.name_key(it.edition))),
  }
}

fn listed_entry(db: State, entry: Entry) -> ListedEntry {
  claim result.date == entry.date
    and result.number == entry.number
    and result.outcome == entry.outcome
  claim db.editions.row(entry.edition_id)?.name == result.edition

  Entry { date, number, edition_id, outcome, .. } = entry
  headline =
    db.complaints.read(number, it => copy it.report.headline) else panic("no complaint is deleted")
  ListedEntry { date, number, headline, edition: db.edition(edition_id).name, outcome }
}

fn entries_in(db: State, month: YearMonth, today: Date) -> List<Entry> {
  burial_entries(db, month) + deadline_entries(db, month, today)
}

fn burial_entries(db: State, month: YearMonth) -> List<Entry> {
  claim every entry: Entry {
    result.has(entry)
      == (entry.date.year_month() == month and any key: (Int, Int) {
        db.burials.row(key) is some(burial) and entry.is_for(db, key.0, burial)
      })
  }

  found = db.burials.all_with_key(it => it.printed_in, (month.year, month.month)).to_list()
  found.map(((key, burial)) => burial_entry(db, key.0, burial))
}

fn burial_entry(db: State, number: Int, burial: Burial) -> Entry {
  claim result.is_for(db, number, burial)

  Entry {
    bureau_id: burial.bureau_id,
    date: burial.printing.date,
    number,
    edition_id: burial.printing.edition_id,
    outcome: match burial.strike {
      some(strike) => :struck_out(account.name_of(db, strike.by), strike.reason)
      none => :buried
    },
  }
}

fn deadline_entries(db: State, month: YearMonth, today: Date) -> List<Entry> {
  claim every entry: Entry {
    result.has(entry) == (entry.date.year_month() == month and entry.is_for_deadlines(db, today))
  }

  claim result.all_distinct(it => it)

  numbers = db.complaints.all_with_key(it => it.due_in, (month.year, month.month)).keys()
  var found = List<Entry>()
  for at, number in numbers {
    invariant found.all_distinct(it => it)
    invariant every entry: Entry {
      found.has(entry)
        == (numbers[..at].has(entry.number)
          and entry.date.year_month() == month
          and entry.is_for_deadlines(db, today))
    }

    found.extend(entries_on(db, number, month, today))
  }

  found
}

fn entries_on(db: State, number: Int, month: YearMonth, today: Date) -> List<Entry> {
  claim every entry: Entry {
    result.has(entry)
      == (entry.number == number
        and entry.date.year_month() == month
        and entry.is_for_deadlines(db, today))
  }

  claim result.all_distinct(it => it)

  db.complaint(number).results(month, today).map(((edition_id, date), is_met) => Entry {
    bureau_id: db.edition(edition_id).bureau_on(date),
    date,
    number,
    edition_id,
    outcome: if is_met { :met } else { :missed },
  })
}
