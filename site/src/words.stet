// How things are put into words.
import ../../share/days { date_text }
import ../../share/due { Due }
import ../../share/pages { Page }
import ../../src/complaint { Stage }

pub fn corrections_page_text(page: Page?) -> Text {
  if page is some(number) { "Corrections on page {number}" } else { "No corrections page" }
}

pub fn allowed_pages_text(last_page: Page, corrections_page: Page?) -> Text {
  front: Text = if last_page == 1 { "page 1" } else { "pages 1–{last_page}" }
  if corrections_page is some(page) and page > last_page {
    return "{front}, or the corrections page ({page})"
  }

  front
}

pub table days_ago_text(days: Int) -> Text {
  0    => "today"
  1    => "yesterday"
  else => "{days} days ago"
}

pub const overdue = "overdue"

pub fn due_text(due: Due) -> Text {
  if due.is_overdue() {
    "{due.days_overdue.with_noun("day", "days")} {overdue}"
  } else {
    "Due {date_text(due.day)}"
  }
}

pub table stage_title(stage: Stage) -> Str {
  :awaiting_wording => "Awaiting wording"
  :being_corrected  => "Being corrected"
  :resolved         => "Resolved"
  :not_upheld       => "Not upheld"
  :joined           => "Joined"
}

// Marking Hindi as Hindi lets a screen reader pronounce it.
pub fn language_of(text: Str) -> Literal {
  for letter in text.chars {
    if letter is '\u{0900}'..='\u{097f}' { return "hi" }
  }

  "en"
}

expect language_of("₹12 करोड़") == "hi" and language_of("₹12 crore") == "en"
