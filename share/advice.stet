// What a bureau is told of a printing before it's saved.
import time { Date }
import ./pages { CorrectionsPage, Page }

// One of an edition's errors, and whether a printing has put it right.
pub data ErrorPage { date: Date, page: Page, is_answered: Bool }

// What an edition's next printing will be judged by. `current_versions` are those of the wordings
// that have the current words.
pub data Yardstick {
  errors: List<ErrorPage>,
  corrections_page: CorrectionsPage,
  current_versions: List<Int>,
}

// `counts_on` is also the advice while no page has been entered.
pub type Advice =
  | counts_on(last_page: Page, corrections_page: Page?)
  | too_far_back(Page)
  | old_wording
  | too_early
  | before_wording
  | not_out_yet

// `approved_on` is the day on which that version was approved.
pub fn Yardstick.advise(
  self,
  date: Date,
  page: Page?,
  version: Int,
  approved_on: Date,
  today: Date,
) -> Advice {
  if date > today { return :not_out_yet }
  if date <= approved_on { return :before_wording }
  last_page = @last_page_on(date) else return :too_early
  if not @current_versions.has(version) { return :old_wording }

  corrections_page = @corrections_page.on(date)
  if page is some(typed) and not pages.is_allowed(typed, last_page, corrections_page) {
    return :too_far_back(typed)
  }

  :counts_on(last_page, corrections_page)
}

// A printing has to suit every earlier error that's still owed. If none is, it's enough to suit
// one.
fn Yardstick.last_page_on(self, date: Date) -> Page? {
  claim (result is none) == every error in @errors { error.date >= date }
  claim if result is some(last_page) {
    every page: Page {
      (page <= last_page)
        == ((any error in @errors { error.date < date and page <= error.page })
          and every error in @errors {
            error.date >= date or error.is_answered or page <= error.page
          })
    }
  }

  earlier = @errors.filter(error => error.date < date)
  owed = earlier.filter(error => not error.is_answered)
  if owed.is_empty() { earlier.map(it => it.page).max() } else { owed.map(it => it.page).min() }
}
