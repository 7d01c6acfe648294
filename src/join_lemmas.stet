// The steps of the proofs in joins.stet.
part of state

proof fn chain_ends_after(db: State, number: Int, steps: Steps) {
  require db.ends_within(number, steps.count)
  claim db.chain_ends(number)
}

proof fn chain_ends_if_the_rest_does(db: State, number: Int) {
  claim if db.complaints.row(number) is not none and db.joined_to(number) is none {
    db.chain_ends(number)
  }

  claim if db.joined_to(number) is some(main) and db.chain_ends(main) { db.chain_ends(number) }

  if db.joined_to(number) is some(main) {
    prove every steps: Steps {
      if db.ends_within(main, steps.count) { db.chain_ends(number) }
    } by {
      chain_ends_after(db, number, Steps { count: steps.count + 1 })
    }
  } else if db.complaints.row(number) is not none {
    chain_ends_after(db, number, Steps { count: 0 })
  }
}

// No complaint has gone, and any chain that was altered ends after one join at most.
spec fn altered_chains_end(before: State, after: State) -> Bool {
  every number: Int {
    if before.complaints.row(number)?.handling != after.complaints.row(number)?.handling {
      after.ends_within(number, 1)
    }
  }
}

proof fn all_chains_still_end(before: State, after: State) {
  claim if before.all_chains_end() and altered_chains_end(before, after) { after.all_chains_end() }

  prove every number: Int {
    every steps: Steps {
      if altered_chains_end(before, after) and before.ends_within(number, steps.count) {
        after.chain_ends(number)
      }
    }
  } by {
    chain_still_ends(before, after, number, steps.count)
  }
}

proof fn chain_still_ends(before: State, after: State, number: Int, steps: Int) {
  require altered_chains_end(before, after) and before.ends_within(number, steps)
  claim after.chain_ends(number)

  if before.joined_to(number) is some(main) { chain_still_ends(before, after, main, steps - 1) }
  if after.ends_within(number, 1) { chain_ends_after(after, number, Steps { count: 1 }) }
  chain_ends_if_the_rest_does(after, number)
}

// Each time round would leave fewer steps, and there can't be fewer than none.
proof fn circle_never_ends(db: State, number: Int, length: Int, steps: Int) {
  require length > 0 and db.ends_within(number, steps)
  claim db.after_joins(number, length) != number

  fewer_steps_are_left(db, number, length, steps)
  if db.after_joins(number, length) == number {
    circle_never_ends(db, number, length, steps - length)
  }
}

proof fn fewer_steps_are_left(db: State, number: Int, taken: Int, steps: Int) {
  require taken >= 0 and db.ends_within(number, steps)
  claim if db.after_joins(number, taken) is some(reached) { db.ends_within(reached, steps - taken) }

  if taken > 0 and db.joined_to(number) is some(main) {
    fewer_steps_are_left(db, main, taken - 1, steps - 1)
  }
}

proof fn is_under_after(db: State, duplicate: Int, main: Int, steps: Steps) {
  require steps.count > 0 and db.after_joins(duplicate, steps.count) == main
  claim db.is_under(duplicate, main)
}

proof fn join_puts_under(db: State, duplicate: Int, main: Int) {
  require db.joined_to(duplicate) == main
  claim db.is_under(duplicate, main)

  is_under_after(db, duplicate, main, Steps { count: 1 })
}

proof fn joins_add_up(db: State, number: Int, first: Int, second: Int) {
  require first >= 0 and second >= 0
  claim if db.after_joins(number, first) is some(reached) {
    db.after_joins(number, first + second) == db.after_joins(reached, second)
  }

  if first > 0 and db.joined_to(number) is some(main) { joins_add_up(db, main, first - 1, second) }
}

proof fn under_carries_on(db: State, low: Int, middle: Int, high: Int) {
  claim if db.is_under(low, middle) and db.is_under(middle, high) { db.is_under(low, high) }

  prove every first: Steps {
    every second: Steps {
      if first.count > 0
          and second.count > 0
          and db.after_joins(low, first.count) == middle
          and db.after_joins(middle, second.count) == high {
        db.is_under(low, high)
      }
    }
  } by {
    joins_add_up(db, low, first.count, second.count)
    is_under_after(db, low, high, Steps { count: first.count + second.count })
  }
}

proof fn under_is_by_the_next_join(db: State, number: Int) {
  claim every other: Int {
    db.is_under(number, other)
      == (db.joined_to(number) is some(next) and (next == other or db.is_under(next, other)))
  }

  next = db.joined_to(number) else return
  join_puts_under(db, number, next)
  prove every other: Int {
    if db.is_under(next, other) { db.is_under(number, other) }
  } by {
    under_carries_on(db, number, next, other)
  }

  prove every other: Int {
    every steps: Steps {
      if steps.count > 1 and db.after_joins(number, steps.count) == other {
        db.is_under(next, other)
      }
    }
  } by {
    is_under_after(db, next, other, Steps { count: steps.count - 1 })
  }
}

// `found` has whatever is joined to `main`, or to anything in `found`.
spec fn is_closed_under(db: State, main: Int, found: [Int]) -> Bool {
  every other: Int {
    if db.joined_to(other) is some(its_main) and (its_main == main or found.has(its_main)) {
      found.has(other)
    }
  }
}

proof fn none_under_is_missed(db: State, main: Int, found: [Int]) {
  require is_closed_under(db, main, found)
  claim every other: Int {
    if db.is_under(other, main) { found.has(other) }
  }

  prove every other: Int {
    every steps: Steps {
      if steps.count > 0 and db.after_joins(other, steps.count) == main { found.has(other) }
    }
  } by {
    chain_is_found(db, main, found, other, steps.count)
  }
}

proof fn chain_is_found(db: State, main: Int, found: [Int], other: Int, steps: Int) {
  require is_closed_under(db, main, found) and steps > 0 and db.after_joins(other, steps) == main
  claim found.has(other)

  if steps > 1 and db.joined_to(other) is some(next) {
    chain_is_found(db, main, found, next, steps - 1)
  }
}

proof fn taken_off_within(db: State, number: Int, main: Int, error: Appearance, steps: Int) {
  require db.accounts_for_joins() and db.after_joins(number, steps) == main
  require db.lists(number, error) and not db.lists(main, error)
  claim db.has_taken_off_above(number, error)

  under_is_by_the_next_join(db, number)
  if steps > 0 and db.joined_to(number) is some(next) and db.lists(next, error) {
    taken_off_within(db, next, main, error, steps - 1)
  }
}
