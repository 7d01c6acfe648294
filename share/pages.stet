// Page numbers, and which pages a correction may run on.
import time { Date }

pub type Page = Int where 1 <= it <= 99, "Enter a page from 1 to 99."

pub fn is_allowed(page: Page, error_page: Page, corrections_page: Page?) -> Bool {
  page <= error_page or page == corrections_page
}

// From the day `since`, corrections run on `page`. That's none if the edition has no such page.
pub data Move { since: Date, page: Page? }

// The earlier pages are kept, since a printing may be recorded after the page has moved.
pub data CorrectionsPage { at_first: Page?, moves: List<Move> = [] }

pub fn CorrectionsPage.on(self, day: Date) -> Page? {
  // It's the page of the last move whose day has come, and the first page until there is one.
  claim if every move in @moves { day < move.since } { result == @at_first }
  claim every i, move in @moves {
    if move.since <= day and every later in @moves[i + 1..] { day < later.since } {
      result == move.page
    }
  }

  move = @moves.last_where(move => move.since <= day) else return @at_first
  move.page
}

// Whether both began on the same page, and had made the same moves by `last_day`.
pub fn CorrectionsPage.has_same_past(self, other: CorrectionsPage, last_day: Date) -> Bool {
  claim if result {
    every day: Date {
      if day <= last_day { @on(day) == other.on(day) }
    }
  }

  @at_first == other.at_first
    and @moves.filter(it => it.since <= last_day) == other.moves.filter(it => it.since <= last_day)
}

// This replaces any move from that day on, which is how a mistaken one is put right.
pub fn CorrectionsPage.move(edit self, move: Move) {
  // The new page holds from its day on, and no earlier paper's page changes.
  claim every day: Date {
    @on(day) == if day < move.since { (old self).on(day) } else { move.page }
  }

  claim every day: Date {
    if day < move.since { @has_same_past(old self, day) }
  }

  @moves.retain(earlier => earlier.since < move.since)
  @moves.push(move)
  prove every day: Date {
    if day < move.since { @has_same_past(old self, day) }
  } by {
    earlier_moves_stay(old @moves, move.since, day)
  }
}

proof fn earlier_moves_stay(moves: [Move], since: Date, day: Date) {
  require day < since
  claim moves.filter(it => it.since < since).filter(it => it.since <= day)
    == moves.filter(it => it.since <= day)

  if moves.size > 0 { earlier_moves_stay(moves[..moves.size - 1], since, day) }
}
