// How dates, pages and counts are put into words.
import time { Date }
import ../../share/pages { Page }

// Day first, as in India, whatever the browser's language.
pub fn date_text(day: Date) -> Text {
  "{day.day} {time.month_names[day.month - 1].first_bytes(3)} {day.year}"
}

pub fn corrections_page_text(page: Page?) -> Text {
  if page is some(number) { "Corrections on page {number}" } else { "No corrections page" }
}
