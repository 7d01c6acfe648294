// What each edition owes, across all the complaints.
import fields
import time { Date }
import server/backend { Now, User }
import ../share/days
import ./access
import ./complaint { Complaint, Standing }
import ./state { State }

// `days` is how long ago the edition ran the earliest error that it hasn't put right.
pub data Debt { key number: Int, headline: Text, standing: Standing, days: Int }

// `owed` includes `buried`, since a buried correction has to be printed again.
pub data EditionAccount {
  key id: Text,
  name: Text,
  bureau: Text,
  owed: Int,
  buried: Int,
  longest_days: Int?,
  debts: List<Debt>,
}

pub EditionAccount is fields.Fields

export query editions(user: User, db: State, now: Now) -> List<EditionAccount> {
  var debts = Map<Text, List<Debt>>()
  for number in access.numbers_at(db, access.viewer(db, user), :being_corrected) {
    complaint = db.complaint(number)
    for id in complaint.debtors() {
      debts.get_or_insert(id, []).push(debt(number, complaint, id, days.date_at(now)))
    }
  }

  ids = db.editions.all_by(it => it.name).keys()
  ids.map(id => account(db, id, debts.get(id) else []))
}

fn debt(number: Int, complaint: Complaint, edition_id: Str, today: Date) -> Debt {
  first_error = complaint.unanswered_in(edition_id).map(error => error.date).min()
    else panic("a debtor has an unanswered error")
  Debt {
    number,
    headline: complaint.report.headline,
    standing: complaint.standing(edition_id),
    days: time.days_between(first_error, today),
  }
}

fn account(db: State, id: Str, debts: [Debt]) -> EditionAccount {
  edition = db.edition(id)
  EditionAccount {
    id,
    name: edition.name,
    bureau: db.bureau_name(edition.bureau_id),
    owed: debts.size,
    buried: debts.count(it => it.standing is :buried),
    longest_days: debts.map(it => it.days).max(),
    debts,
  }
}
