// A duplicate shares the outcome of the complaint where its joins end. So if one of its appearances
// isn't listed there, its file has to say why.
import ./account
import ./complaint { Appearance, Passage }
import ./state { State }

// The appearance was taken off the list of complaint `number`.
pub data Removal { appearance: Appearance, number: Int, who: Text, at: Moment, reason: Passage }

pub fn of(db: State, number: Int) -> List<Removal> {
  claim are_all_of(result, db, number, db.main_of(number))

  main = db.main_of(number)
  if main == number { return [] }

  listed = db.complaint(main).appearances
  missing = db.complaint(number).appearances.filter(error => not listed.has(error))
  candidates = lines_above(db, number).map(key => removal_at(db, key))
  missing.map(error => latest(candidates, error))
}

// The keys of the removals from the complaints that its joins lead through. The farthest complaint
// and its last line come first, which settles a tie between two in the same millisecond.
fn lines_above(db: State, number: Int) -> List<(Int, Int)> {
  claim every key: (Int, Int) {
    result.has(key)
      == (db.is_under(number, key.0) and db.history.row(key)?.deed is some(:unlisted(_, _)))
  }

  chain = db.chain_above(number)
  chain.flat_map(above => lines_of(db, above)).reversed()
}

fn lines_of(db: State, number: Int) -> List<(Int, Int)> {
  claim every key: (Int, Int) {
    result.has(key) == (key.0 == number and db.history.row(key)?.deed is some(:unlisted(_, _)))
  }

  db.history.all_with_key(it => it.unlisted_from, number).keys()
}

fn removal_at(db: State, key: (Int, Int)) -> Removal {
  claim result.number == key.0 and result.is_at(db, key.1)

  event = db.history.get(key) else panic("the index has only saved lines")
  :unlisted(appearance, reason) = event.deed else panic("the index has only removals")
  Removal { appearance, number: key.0, who: account.name_of(db, event.by), at: event.at, reason }
}

fn latest(candidates: [Removal], error: Appearance) -> Removal {
  claim candidates.has(result) and result.appearance == error
  claim every it in candidates { it.appearance != error or it.at <= result.at }

  own = candidates.filter(it => it.appearance == error)
  own.max_by(it => it.at)
    else panic("a join lists every appearance, and only a removal takes one off")
}

// Of this complaint's appearances, they're for exactly those that `main` doesn't list.
pub spec fn are_all_of(removals: [Removal], db: State, number: Int, main: Int) -> Bool {
  db.complaints.row(number) is some(own)
    and db.complaints.row(main) is some(last)
    and (every error: Appearance {
      removals.any(it => it.appearance == error)
        == (own.appearances.has(error) and not last.appearances.has(error))
    })
    and every it in removals { it.is_in_history(db) and it.is_latest_above(db, number) }
}

spec fn Removal.is_in_history(self, db: State) -> Bool {
  any line: Int { @is_at(db, line) }
}

spec fn Removal.is_at(self, db: State, line: Int) -> Bool {
  db.history.row((@number, line)) is some(event)
    and event.deed == :unlisted(@appearance, @reason)
    and event.at == @at
    and @who == (db.names.row(event.by) else "")
}

// The duplicate's joins lead to its complaint, and to none that the appearance was taken off later.
spec fn Removal.is_latest_above(self, db: State, duplicate: Int) -> Bool {
  db.is_under(duplicate, @number) and every key: (Int, Int) {
    if db.is_under(duplicate, key.0)
        and db.history.row(key) is some(event)
        and event.deed is :unlisted(gone, _)
        and gone == @appearance {
      event.at <= @at
    }
  }
}
