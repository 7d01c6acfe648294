// The Editions screen, or "the board": what each edition owes, across all the complaints.
import fields
import time { Date }
import server/backend { Now, User }
import ../share/days
import ../share/due { Due }
import ./access
import ./complaint { Complaint, Standing }
import ./state { State }

// `days` is how long ago the edition ran the earliest error that it hasn't put right.
pub data Debt { key number: Int, headline: Text, standing: Standing, due: Due?, days: Int }

fn Debt.is_overdue(self) -> Bool { @due is some(due) and due.is_overdue() }

// `owed` includes `overdue` and `buried`, since a buried correction has to be printed again.
pub data EditionAccount {
  key id: Text,
  name: Text,
  bureau: Text,
  owed: Int,
  buried: Int,
  overdue: Int,
  longest_days: Int?,
  debts: List<Debt>,
}

pub EditionAccount is fields.Fields

// It lists and counts exactly the corrections that its edition owes, each once.
spec fn EditionAccount.is_true_of(self, db: State, today: Date) -> Bool {
  numbers = @debts.map(it => it.number)
  (every number: Int { numbers.has(number) == db.is_owed(number, @id) })
    and numbers.all_distinct(it => it)
    and have_true_standings(db, @id, @debts, today)
    and @owed == @debts.size
    and @buried == @debts.count(it => it.standing is :buried)
    and @overdue == @debts.count(it => it.due is some(due) and due.days_overdue > 0)
}

spec fn have_true_standings(db: State, edition_id: Str, debts: [Debt], today: Date) -> Bool {
  every it in debts {
    db.complaints.row(it.number)?.standing(edition_id) == it.standing
      and db.complaints.row(it.number)?.due(edition_id, today) == it.due
  }
}

export query editions(user: User, db: State, now: Now) -> List<EditionAccount> {
  claim succeeds == access.may_read(db, user)
  claim if succeeds {
    (every id: Text {
      result.any(it => it.id == id) == (db.editions.row(id) is not none)
    }) and every it in result { it.is_true_of(db, days.date_at(now)) }
  }

  open = access.numbers_at(db, access.viewer(db, user), :being_corrected)
  debts = debts_by_edition(db, open, days.date_at(now))
  ids = db.editions.all_by(it => it.name).keys()
  ids.map(id => account(db, id, debts.get(id) else []))
}

fn debts_by_edition(db: State, numbers: [Int], today: Date) -> Map<Text, List<Debt>> {
  claim every id: Text { listed(result, id) == owed_among(db, numbers, id) }
  claim every id, own in result { have_true_standings(db, id, own, today) }

  var debts = Map<Text, List<Debt>>()
  for at, number in numbers {
    invariant every id: Text { listed(debts, id) == owed_among(db, numbers[..at], id) }
    invariant every id, own in debts { have_true_standings(db, id, own, today) }

    complaint = db.complaint(number)
    debtors = complaint.debtors()
    for done, debtor in debtors {
      invariant every id: Text {
        listed(debts, id)
          == owed_among(db, numbers[..at], id) + if debtors[..done].has(id) { [number] } else { [] }
      }

      invariant every id, own in debts { have_true_standings(db, id, own, today) }

      debts.get_or_insert(debtor, []).push(debt(number, complaint, debtor, today))
    }
  }

  debts
}

spec fn listed(debts: Map<Text, List<Debt>>, edition_id: Text) -> [Int] {
  (debts.get(edition_id) else []).map(it => it.number)
}

spec fn owed_among(db: State, numbers: [Int], edition_id: Str) -> [Int] {
  claim if numbers.all_distinct(it => it) { result.all_distinct(it => it) }

  numbers.filter(number => db.is_owed(number, edition_id))
}

fn debt(number: Int, complaint: Complaint, edition_id: Str, today: Date) -> Debt {
  first_error = complaint.unanswered_in(edition_id).map(error => error.date).min()
    else panic("a debtor has an unanswered error")
  Debt {
    number,
    headline: complaint.report.headline,
    standing: complaint.standing(edition_id),
    due: complaint.due(edition_id, today),
    days: time.days_between(first_error, today),
  }
}

fn account(db: State, id: Str, debts: [Debt]) -> EditionAccount {
  edition = db.edition(id)
  EditionAccount {
    id,
    name: edition.name,
    bureau: db.bureau_name(edition.bureau_id),
    owed: debts.size,
    buried: debts.count(it => it.standing is :buried),
    overdue: debts.count(it => it.is_overdue()),
    longest_days: debts.map(it => it.days).max(),
    debts,
  }
}
