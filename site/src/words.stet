// How pages are put into words.
import ../../share/pages { Page }

pub fn corrections_page_text(page: Page?) -> Text {
  if page is some(number) { "Corrections on page {number}" } else { "No corrections page" }
}
