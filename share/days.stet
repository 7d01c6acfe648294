// The paper's calendar.
import time { Date }

// The date in India, which has one time zone and no summer time.
pub fn date_at(moment: Moment) -> Date { time.date(moment + 330m) }

// Day first, as in India, whatever the browser's language.
pub fn date_text(day: Date) -> Text {
  "{day.day} {time.month_names[day.month - 1].first_bytes(3)} {day.year}"
}

expect "{date_at(time.parse("2027-03-01T18:29:59Z") else never)}" == "2027-03-01"
expect "{date_at(time.parse("2027-03-01T18:30:00Z") else never)}" == "2027-03-02"
