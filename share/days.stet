// The paper's calendar.
import time { Date, YearMonth }

// India has one time zone, and no summer time.
const ahead_of_utc = 330m

pub fn date_at(moment: Moment) -> Date {
  // A day begins at 18:30 UTC on the day before. A Date can't be outside the years 0 to 9999.
  spec minutes = moment.micros().floor_div(60_000_000)
  spec day_number = (minutes - (18 * 60 + 30)).floor_div(24 * 60) + 1
  claim if -719_528 <= day_number <= 2_932_896 { result.day_number() == day_number }

  time.date(moment + ahead_of_utc)
}

// Day first, as in India, whatever the browser's language.
pub fn date_text(day: Date) -> Text {
  "{day.day} {time.month_names[day.month - 1].first_bytes(3)} {day.year}"
}

pub fn month_text(month: YearMonth) -> Text { "{time.month_names[month.month - 1]} {month.year}" }

pub fn moment_text(moment: Moment) -> Text {
  clock = time.time_of_day(moment + ahead_of_utc)
  "{date_text(date_at(moment))}, {clock.hour.zero_pad(2)}:{clock.minute.zero_pad(2)}"
}

expect "{date_at(time.parse("2027-03-01T18:29:59Z") else never)}" == "2027-03-01"
expect "{date_at(time.parse("2027-03-01T18:30:00Z") else never)}" == "2027-03-02"
