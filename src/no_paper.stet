// An editor enters and removes the days with no paper.
import calls { Seen }
import time { Date }
import server/backend { Staff, Tx }
import ../share/days { date_text }
import ./calendar { DayName }
import ./state { State }

pub data NoPaperDay { key date: Date, name: DayName }

// By date.
export query list(_: Staff, db: State) -> List<NoPaperDay> {
  db.no_paper_days.all().map(row => NoPaperDay { date: row.key(), name: row.value() })
}

export mutation enter(_: Staff, edit db: State, date: Date, name: DayName) {
  claim succeeds == ((old db).no_paper_days.row(date) is none)
  claim if succeeds { db.no_paper_days.row(date) == name }
  claim db.no_paper_days.differs_only_at((old db).no_paper_days, date)

  if db.no_paper_days.has(date) {
    fail calls.invalid("{date_text(date)} is already a day with no paper.", field: "date")
  }

  db.no_paper_days.insert(date, name)
}

export mutation remove(_: Staff, edit db: State, seen: Seen<NoPaperDay>) {
  claim succeeds == ((old db).no_paper_days.row(seen.value.date) == seen.value.name)
  claim if succeeds { db.no_paper_days.row(seen.value.date) is none }
  claim db.no_paper_days.differs_only_at((old db).no_paper_days, seen.value.date)

  date = seen.value.date
  name = db.no_paper_days.get(date) else fail calls.invalid("Someone has already removed that day.")
  seen.check_unchanged(NoPaperDay { date, name })
  db.no_paper_days.remove(date)
}
