// How long an edition has for a correction, and how late it is.
import time { Date }

pub type DaysAllowed = Int where 1 <= it <= 14, "Allow from 1 to 14 days."

// A deadline as it's shown. `days_overdue` is 0 until its day is over.
pub data Due { day: Date, days_overdue: Int }

pub fn Due.new(day: Date, today: Date) -> Due {
  claim result.day == day and result.is_overdue() == (day < today)
  claim if day < today { day.plus_days(result.days_overdue) == today }

  Due { day, days_overdue: max(0, time.days_between(day, today)) }
}

pub fn Due.is_overdue(self) -> Bool { @days_overdue > 0 }
