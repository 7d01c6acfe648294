type DayOfMonth = Int where 1 <= it <= 12

fn march(day: Int) -> Date { Date.of(2027, 3, day) else never }

test "a corrections page agrees with a calendar that's overwritten from each move on" (
  at_first: Page?,
  moves: List<(DayOfMonth, Page?)>,
) {
  var corrections_page = CorrectionsPage { at_first }, calendar = List.filled(13, at_first)
  for (since, page) in moves {
    corrections_page.move(Move { since: march(since), page })
    for day in since..=12 { calendar[day] = page }
  }

  for day in 1..=12 { expect corrections_page.on(march(day)) == calendar[day] }
}
