// A complaint as it's saved: the error, where it ran, and what has been done about it. Whether it's
// resolved isn't saved, but is worked out from these facts in progress.stet, so it's never stale.
part deadlines
part progress
part results
part shifts

import time { Date, YearMonth }
import ../share/advice { ErrorPage, Yardstick }
import ../share/due { DaysAllowed, Due }
import ../share/pages { CorrectionsPage, Page }
import ./calendar { NoPaperDays }

pub type Headline = Text
  where not it.is_blank() and it.char_count() <= 200, "Enter the headline, in up to 200 characters."

pub type Passage = Text
  where not it.is_blank() and it.char_count() <= 2_000, "Write up to 2,000 characters here."

pub type ReaderDetail = Text where it.char_count() <= 200, "Keep this to 200 characters."

// Both may be blank, since a reader needn't say who they are.
pub data Reader { name: ReaderDetail, contact: ReaderDetail }

// One place where the story ran.
pub data Appearance { edition_id: Text, date: Date, page: Page }

// `days_allowed` is none if it was approved before there were deadlines.
pub data Wording {
  text: Passage,
  approved_by: Text,
  approved_on: Date,
  days_allowed: DaysAllowed? = none,
}

// `version` counts the complaint's wordings from 1. `corrections_page` is the one that the edition
// had on `date`.
pub data Printing {
  edition_id: Text,
  date: Date,
  page: Page,
  version: Int,
  corrections_page: Page?,
}

pub fn Printing.has_same_place(self, other: Printing) -> Bool {
  @edition_id == other.edition_id and @date == other.date and @page == other.page
}

// A duplicate holds the number of the complaint that it has joined.
pub type Handling = active | dismissed(Passage) | joined(Int)

// `bureau_id` is none if the reader wrote straight to the standards desk.
pub data Report { headline: Headline, problem: Passage, bureau_id: Text?, received_on: Date }

// The last wording is the current one.
pub data Complaint {
  report: Report,
  appearances: List<Appearance>,
  wordings: List<Wording> = [],
  printings: List<Printing> = [],
  handling: Handling = :active,
  deadlines: List<Deadline> = [],
} where not appearances.is_empty()

pub fn Complaint.wording(self, version: Int) -> Wording? {
  if 1 <= version <= @wordings.size { @wordings[version - 1] } else { none }
}

// Whether its editions have been asked to print a wording.
pub fn Complaint.has_wording_in_force(self) -> Bool {
  @handling is :active and not @wordings.is_empty()
}

pub fn Complaint.ran_in(self, edition_id: Str) -> Bool {
  @appearances.any(appearance => appearance.edition_id == edition_id)
}

// The ids of the affected editions, each once.
pub fn Complaint.editions(self) -> List<Text> {
  claim every appearance in @appearances { result.has(appearance.edition_id) }
  claim every id in result { @ran_in(id) }
  claim result.all_distinct(it => it)

  var ids = List<Text>()
  for appearance in @appearances {
    if not ids.has(appearance.edition_id) { ids.push(appearance.edition_id) }
  }

  ids
}

// Adds, at the end, those that aren't listed yet, and starts their deadlines.
pub fn Complaint.add_appearances(
  edit self,
  more: [Appearance],
  no_paper: NoPaperDays,
  today: Date,
) {
  claim every listed in old @appearances { @appearances.has(listed) }
  claim every given in more { @appearances.has(given) }
  claim every listed in @appearances { (old @appearances).has(listed) or more.has(listed) }
  claim (@appearances.size > old @appearances.size)
    == any given in more { not (old @appearances).has(given) }
  claim identical(self, Complaint { ..old self, appearances: @appearances, deadlines: @deadlines })
  claim @has_started_only_new(old self, no_paper, today)
  claim if @handling is :active { @keeps_deadline_rules(old self, no_paper, today) }

  listed_before = @appearances.size
  for appearance in more {
    if not @appearances.has(appearance) { @appearances.push(appearance) }
  }

  @start_deadlines(copy @appearances[listed_before..], no_paper, today)
}
