// The policy, on complaints that are built by hand.

fn march(day: Int) -> Date { Date.of(2027, 3, day) else never }

pub fn ran(edition_id: Str, page: Page, day: Int = 1) -> Appearance {
  Appearance { edition_id, date: march(day), page }
}

// Every edition here has its corrections on page 6.
pub fn printed(edition_id: Str, page: Page, day: Int = 3, version: Int = 1) -> Printing {
  Printing { edition_id, date: march(day), page, version, corrections_page: 6 }
}

pub fn worded(text: Passage) -> Wording {
  Wording { text, approved_by: "meera", approved_on: march(2) }
}

pub fn complaint_with(
  appearances: [Appearance],
  wordings: [Passage] = ["First"],
  printings: [Printing] = [],
) -> Complaint {
  report = Report { headline: "Bridge", problem: "Wrong", bureau_id: "gaya", received_on: march(1) }
  Complaint { report, appearances, wordings: wordings.map(worded), printings }
}

fn standing_after(printings: [Printing], wordings: [Passage] = ["First"]) -> Standing {
  complaint_with([ran("gaya", 3)], wordings, printings).standing("gaya")
}

test "a correction counts up to the error's page, and on the corrections page" {
  expect standing_after([printed("gaya", each(1, 2, 3, 6))]) is :corrected
  expect standing_after([printed("gaya", each(4, 5, 7, 99))]) is :buried
  expect standing_after([Printing { ..printed("gaya", 6), corrections_page: none }]) is :buried
}

test "printing it again puts a buried correction right, and a later copy can't spoil that" {
  expect standing_after([printed("gaya", 9), printed("gaya", 3, day: 4)]) is :corrected
  expect standing_after([printed("gaya", 3), printed("gaya", 9, day: 4)]) is :corrected
}

test "another edition's printing, or one that isn't after the error, does nothing" {
  expect standing_after([]) is :owed
  expect standing_after([printed("patna", 1)]) is :owed
  expect standing_after([printed("gaya", 1, day: 1)]) is :owed
}

test "only the current words count, whichever version they had" {
  first = printed("gaya", 1)
  expect standing_after([first], ["First", "Second"]) is :old_wording
  expect standing_after([first, printed("gaya", 9, version: 2)], ["First", "Second"]) is :buried
  expect standing_after([printed("gaya", 1, version: 2)], ["First", "Second"]) is :corrected
  expect standing_after([first], ["First", "Second", "First"]) is :corrected
}

test "an error that an edition ran twice is answered on each occasion" {
  twice = [ran("gaya", 1), ran("gaya", 8, day: 5)]
  (early, late) = (printed("gaya", 1), printed("gaya", 8, day: 6))
  expect complaint_with(twice, printings: [early]).standing("gaya") is :owed
  expect complaint_with(twice, printings: [late]).standing("gaya") is :buried
  expect complaint_with(twice, printings: [early, late]).stage() is :resolved
  expect complaint_with(twice, printings: [printed("gaya", 1, day: 6)]).stage() is :resolved
  expect complaint_with(twice).editions() == ["gaya"]
}

test "a complaint is resolved by its last edition, each judged by its own page" {
  var complaint = complaint_with([ran("gaya", 8), ran("patna", 1)], wordings: [])
  expect complaint.stage() is :awaiting_wording
  complaint.wordings.push(worded("First"))
  for printing in [printed("gaya", 8), printed("patna", 8), printed("patna", 1)] {
    expect complaint.stage() is :being_corrected
    complaint.printings.push(printing)
  }

  expect complaint.stage() is :resolved
}

test "each printing has its own verdict" {
  printings = [printed("gaya", 1, day: 1), printed("gaya", 9), printed("gaya", 3, version: 2)]
  revised = complaint_with([ran("gaya", 3)], ["First", "Second"], printings)
  expect printings.map(it => revised.verdict(it)) == [:too_early, :old_wording, :counts]

  twice = [ran("gaya", 1), ran("gaya", 8, day: 5)]
  (early, late) = (printed("gaya", 1), printed("gaya", 8, day: 6))
  expect complaint_with(twice, printings: [late]).verdict(late) is :buried
  expect complaint_with(twice, printings: [early, late]).verdict(late) is :counts
  expect complaint_with([ran("gaya", 1)], printings: [early, late]).verdict(late) is :buried
}
