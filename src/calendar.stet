// The days on which no edition comes out, such as the morning after Holi.
import time { Date }
import server/store

pub type DayName = Text where not it.is_blank(), "Enter a name, such as Holi."

pub type NoPaperDays = store.Table<Date, DayName>

// `day` is the first that has a paper, counting from `start` itself.
pub spec fn is_next_paper(no_paper: NoPaperDays, start: Date, day: Date) -> Bool {
  start <= day and no_paper.row(day) is none and every skipped: Date {
    if start <= skipped < day { no_paper.row(skipped) is not none }
  }
}

pub fn next_paper(no_paper: NoPaperDays, start: Date) -> Date {
  claim is_next_paper(no_paper, start, result)

  var day = start
  while no_paper.has(day) {
    invariant start <= day and every skipped: Date {
      if start <= skipped < day { no_paper.row(skipped) is not none }
    }

    day = day.plus_days(1) else panic("nobody enters every day until the calendar's last")
  }

  day
}
