// A duplicate shares the outcome of the complaint where its joins end. So if one of its appearances
// isn't listed there, its file has to say why.
import ./complaint { Appearance, Passage }
import ./state { State }

// The appearance was taken off the list of complaint `number`.
pub data Removal { appearance: Appearance, number: Int, who: Text, at: Moment, reason: Passage }

// Of this complaint's appearances, they're for exactly those that `main` doesn't list.
pub spec fn are_all_of(removals: [Removal], db: State, number: Int, main: Int) -> Bool {
  db.complaints.row(number) is some(own)
    and db.complaints.row(main) is some(last)
    and (every error: Appearance {
      removals.any(it => it.appearance == error)
        == (own.appearances.has(error) and not last.appearances.has(error))
    })
    and every it in removals { it.is_in_history(db) and it.is_latest_above(db, number) }
}

spec fn Removal.is_in_history(self, db: State) -> Bool {
  any line: Int {
    db.history.row((@number, line)) is some(event)
      and event.deed == :unlisted(@appearance, @reason)
      and event.at == @at
      and @who == (db.names.row(event.by) else "")
  }
}

// The duplicate's joins lead to its complaint, and to none that the appearance was taken off later.
spec fn Removal.is_latest_above(self, db: State, duplicate: Int) -> Bool {
  db.is_under(duplicate, @number) and every key: (Int, Int) {
    if db.is_under(duplicate, key.0)
        and db.history.row(key) is some(event)
        and event.deed is :unlisted(gone, _)
        and gone == @appearance {
      event.at <= @at
    }
  }
}
