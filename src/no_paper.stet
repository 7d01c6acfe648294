// An editor enters and removes the days with no paper.
import calls { Seen }
import time { Date }
import server/backend { Staff, Tx }
import ../share/days { date_text }
import ./calendar { DayName }
import ./complaint { Shift }
import ./state { State }

pub data NoPaperDay { key date: Date, name: DayName }

// By date.
export query list(_: Staff, db: State) -> List<NoPaperDay> {
  db.no_paper_days.all().map(row => NoPaperDay { date: row.key(), name: row.value() })
}

export mutation enter(_: Staff, edit db: State, edit tx: Tx, date: Date, name: DayName) {
  claim succeeds == ((old db).no_paper_days.row(date) is none)
  claim if succeeds { db.no_paper_days.row(date) == name }
  claim db.no_paper_days.differs_only_at((old db).no_paper_days, date)

  if db.no_paper_days.has(date) {
    fail calls.invalid("{date_text(date)} is already a day with no paper.", field: "date")
  }

  db.no_paper_days.insert(date, name)
  shift_deadlines(edit db, tx, date)
}

export mutation remove(_: Staff, edit db: State, edit tx: Tx, seen: Seen<NoPaperDay>) {
  claim succeeds == ((old db).no_paper_days.row(seen.value.date) == seen.value.name)
  claim if succeeds { db.no_paper_days.row(seen.value.date) is none }
  claim db.no_paper_days.differs_only_at((old db).no_paper_days, seen.value.date)

  date = seen.value.date
  name = db.no_paper_days.get(date) else fail calls.invalid("Someone has already removed that day.")
  seen.check_unchanged(NoPaperDay { date, name })
  db.no_paper_days.remove(date)
  shift_deadlines(edit db, tx, date)
}

// Call this once the day has been entered or removed.
fn shift_deadlines(edit db: State, tx: Tx, date: Date) {
  // The record for a day that's over is closed, so no deadline leaves it or goes back to it.
  if date < days.date_at(tx.now) { return }

  // A day that's beyond every deadline may have no next paper, as on 31 December 9999.
  numbers = db.complaints.all_by(it => it.last_due).from(date).keys()
  if numbers.is_empty() { return }

  shift: Shift = if db.no_paper_days.has(date) {
    :off(date, calendar.next_paper(db.no_paper_days, date))
  } else {
    :back(date)
  }

  for number in numbers {
    was = db.complaint(number)
    now = was.shifted(shift)
    if now != was { db.save(tx, number, now, :shifted(shift)) }
  }
}
