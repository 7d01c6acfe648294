// A duplicate shares the outcome of the complaint where its joins end. So if one of its appearances
// isn't listed there, its file has to say why.
import ./account
import ./complaint { Appearance, Passage }
import ./state { State }

// The appearance was taken off the list of complaint `number`.
pub data Removal { appearance: Appearance, number: Int, who: Text, at: Moment, reason: Passage }

pub fn of(db: State, number: Int) -> List<Removal> {
  claim are_all_of(result, db, number, db.main_of(number))

  main = db.main_of(number)
  if main == number { return [] }

  listed = db.complaint(main).appearances
  missing = db.complaint(number).appearances.filter(error => not listed.has(error))
  candidates = all_above(db, number)

  // So `latest` doesn't panic.
  prove every error in missing {
    if db.accounts_for_joins() { candidates.any(it => it.appearance == error) }
  } by {
    state.what_is_missing_was_taken_off(db, number, main, error)
  }

  missing.map(error => latest(candidates, error))
}

// Every removal from the complaints that its joins lead through. The farthest complaint and its
// last line come first, which settles a tie between two in the same millisecond.
fn all_above(db: State, number: Int) -> List<Removal> {
  claim every it in result { db.is_under(number, it.number) and it.is_in_history(db) }
  claim every above: Int {
    if db.is_under(number, above) { miss_none_from(result, db, above) }
  }

  db.chain_above(number).flat_map(above => all_from(db, above)).reversed()
}

fn all_from(db: State, number: Int) -> List<Removal> {
  claim every it in result { it.number == number and it.is_in_history(db) }
  claim miss_none_from(result, db, number)

  var removals = List<Removal>()
  for key in db.history.all_with_key(it => it.unlisted_from, number).keys() {
    event = db.history.get(key) else panic("the index has only saved lines")
    :unlisted(appearance, reason) = event.deed else panic("the index has only removals")
    who = account.name_of(db, event.by)
    removals.push(Removal { appearance, number, who, at: event.at, reason })
  }

  removals
}

fn latest(candidates: [Removal], error: Appearance) -> Removal {
  claim candidates.has(result) and result.appearance == error
  claim every it in candidates { it.appearance != error or it.at <= result.at }

  own = candidates.filter(it => it.appearance == error)
  own.max_by(it => it.at)
    else panic("a join lists every appearance, and only a removal takes one off")
}

// Of this complaint's appearances, they're for exactly those that `main` doesn't list.
pub spec fn are_all_of(removals: [Removal], db: State, number: Int, main: Int) -> Bool {
  db.complaints.row(number) is some(own)
    and db.complaints.row(main) is some(last)
    and (every error: Appearance {
      removals.any(it => it.appearance == error)
        == (own.appearances.has(error) and not last.appearances.has(error))
    })
    and every it in removals { it.is_in_history(db) and it.is_latest_above(db, number) }
}

spec fn Removal.is_in_history(self, db: State) -> Bool {
  any line: Int {
    db.history.row((@number, line)) is some(event)
      and event.deed == :unlisted(@appearance, @reason)
      and event.at == @at
      and @who == (db.names.row(event.by) else "")
  }
}

// The duplicate's joins lead to its complaint, and to none that the appearance was taken off later.
spec fn Removal.is_latest_above(self, db: State, duplicate: Int) -> Bool {
  db.is_under(duplicate, @number) and every key: (Int, Int) {
    if db.is_under(duplicate, key.0)
        and db.history.row(key) is some(event)
        and event.deed is :unlisted(gone, _)
        and gone == @appearance {
      event.at <= @at
    }
  }
}

spec fn miss_none_from(removals: [Removal], db: State, number: Int) -> Bool {
  every line: Int {
    if db.history.row((number, line)) is some(event) and event.deed is :unlisted(gone, _) {
      removals.any(it => it.appearance == gone and it.at == event.at)
    }
  }
}
