// An editor enters and removes the days with no paper.
import calls { Seen }
import time { Date }
import server/backend { Staff, Tx }
import ../share/days { date_text }
import ./calendar { DayName }
import ./complaint { Shift }
import ./state { State }

pub data NoPaperDay { key date: Date, name: DayName }

// By date.
export query list(_: Staff, db: State) -> List<NoPaperDay> {
  db.no_paper_days.all().map(row => NoPaperDay { date: row.key(), name: row.value() })
}

export mutation enter(_: Staff, edit db: State, edit tx: Tx, date: Date, name: DayName) {
  claim succeeds == ((old db).no_paper_days.row(date) is none)
  claim if succeeds { db.no_paper_days.row(date) == name }
  claim db.no_paper_days.differs_only_at((old db).no_paper_days, date)
  claim if succeeds { saves_every_shift(old db, db, date, days.date_at(tx.now)) }

  // No bureau has less time than it had before.
  claim every number: Int {
    if (old db).complaints.row(number) is some(was) and db.complaints.row(number) is some(now) {
      now.deadlines.size == was.deadlines.size and every i, it in was.deadlines {
        now.deadlines[i].appearance == it.appearance and now.deadlines[i].day >= it.day
      }
    }
  }

  if db.no_paper_days.has(date) {
    fail calls.invalid("{date_text(date)} is already a day with no paper.", field: "date")
  }

  db.no_paper_days.insert(date, name)
  shift_deadlines(edit db, tx, date)
}

export mutation remove(_: Staff, edit db: State, edit tx: Tx, seen: Seen<NoPaperDay>) {
  claim succeeds == ((old db).no_paper_days.row(seen.value.date) == seen.value.name)
  claim if succeeds { db.no_paper_days.row(seen.value.date) is none }
  claim db.no_paper_days.differs_only_at((old db).no_paper_days, seen.value.date)
  claim if succeeds {
    saves_every_shift(old db, db, seen.value.date, days.date_at(tx.now))
  }

  date = seen.value.date
  name = db.no_paper_days.get(date) else fail calls.invalid("Someone has already removed that day.")
  seen.check_unchanged(NoPaperDay { date, name })
  db.no_paper_days.remove(date)
  shift_deadlines(edit db, tx, date)
}

// Exactly the deadlines that this day moves have moved, and each such complaint's history says so.
spec fn saves_every_shift(before: State, after: State, date: Date, today: Date) -> Bool {
  every number: Int { saves_shift_of(before, after, number, date, today) }
}

spec fn saves_shift_of(before: State, after: State, number: Int, date: Date, today: Date) -> Bool {
  was = before.complaints.row(number) else return after.complaints.row(number) is none
  after.complaints.row(number) is some(now)
    and now.has_shifted(was, date, after.no_paper_days, today)
    and (now == was
      or after.history.count_in(:under(number)) > before.history.count_in(:under(number)))
}

// Call this once the day has been entered or removed.
fn shift_deadlines(edit db: State, tx: Tx, date: Date) {
  claim identical(db, State { ..old db, complaints: db.complaints, history: db.history })
  claim saves_every_shift(old db, db, date, days.date_at(tx.now))
  claim db.only_adds_lines(old db, tx.user_id)

  // The record for a day that's over is closed, so no deadline leaves it or goes back to it.
  if date < days.date_at(tx.now) { return }

  // A day that's beyond every deadline may have no next paper, as on 31 December 9999.
  numbers = due_from(db, date)
  if numbers.is_empty() { return }

  shift: Shift = if db.no_paper_days.has(date) {
    :off(date, calendar.next_paper(db.no_paper_days, date))
  } else {
    :back(date)
  }

  for at, number in numbers {
    invariant identical(db, State { ..old db, complaints: db.complaints, history: db.history })
    invariant db.only_adds_lines(old db, tx.user_id)
    invariant every other: Int {
      if numbers[..at].has(other) {
        saves_shift_of(old db, db, other, date, days.date_at(tx.now))
      } else {
        db.complaints.row(other) == (old db).complaints.row(other)
          and db.history.count_in(:under(other)) >= (old db).history.count_in(:under(other))
      }
    }

    shift_complaint(edit db, tx, number, shift)
  }
}

fn shift_complaint(edit db: State, tx: Tx, number: Int, shift: Shift) {
  proved require shift.suits(db.no_paper_days) and shift.date() >= days.date_at(tx.now)
  claim identical(db, State { ..old db, complaints: db.complaints, history: db.history })
  claim saves_shift_of(old db, db, number, shift.date(), days.date_at(tx.now))
  claim db.complaints.differs_only_at((old db).complaints, number)
  claim db.only_adds_lines(old db, tx.user_id)
  claim every other: Int {
    db.history.count_in(:under(other)) >= (old db).history.count_in(:under(other))
  }

  was = db.complaint(number)
  now = was.shifted(shift)
  proof complaint.shift_moves_its_own(was, shift, db.no_paper_days, days.date_at(tx.now))
  if now != was { db.save(tx, number, now, :shifted(shift)) }
}

// The complaints that have a deadline on this day, or a later one.
fn due_from(db: State, date: Date) -> List<Int> {
  claim every number: Int {
    result.has(number)
      == (db.complaints.row(number) is some(saved) and saved.deadlines.any(it => it.day >= date))
  }

  claim result.all_distinct(it => it)

  db.complaints.all().keys().filter(number => {
    db.complaints.read(number, saved => saved.deadlines.any(it => it.day >= date)) == true
  })
}
