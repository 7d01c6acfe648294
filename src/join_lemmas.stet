// The steps of the proofs in joins.stet.
part of state

proof fn chain_ends_after(db: State, number: Int, steps: Steps) {
  require db.ends_within(number, steps.count)
  claim db.chain_ends(number)
}

proof fn chain_ends_if_the_rest_does(db: State, number: Int) {
  claim if db.complaints.row(number) is not none and db.joined_to(number) is none {
    db.chain_ends(number)
  }

  claim if db.joined_to(number) is some(main) and db.chain_ends(main) { db.chain_ends(number) }

  if db.joined_to(number) is some(main) {
    prove every steps: Steps {
      if db.ends_within(main, steps.count) { db.chain_ends(number) }
    } by {
      chain_ends_after(db, number, Steps { count: steps.count + 1 })
    }
  } else if db.complaints.row(number) is not none {
    chain_ends_after(db, number, Steps { count: 0 })
  }
}

// No complaint has gone, and any chain that was altered ends after one join at most.
spec fn altered_chains_end(before: State, after: State) -> Bool {
  every number: Int {
    if before.complaints.row(number)?.handling != after.complaints.row(number)?.handling {
      after.ends_within(number, 1)
    }
  }
}

proof fn all_chains_still_end(before: State, after: State) {
  claim if before.all_chains_end() and altered_chains_end(before, after) { after.all_chains_end() }

  prove every number: Int {
    every steps: Steps {
      if altered_chains_end(before, after) and before.ends_within(number, steps.count) {
        after.chain_ends(number)
      }
    }
  } by {
    chain_still_ends(before, after, number, steps.count)
  }
}

proof fn chain_still_ends(before: State, after: State, number: Int, steps: Int) {
  require altered_chains_end(before, after) and before.ends_within(number, steps)
  claim after.chain_ends(number)

  if before.joined_to(number) is some(main) { chain_still_ends(before, after, main, steps - 1) }
  if after.ends_within(number, 1) { chain_ends_after(after, number, Steps { count: 1 }) }
  chain_ends_if_the_rest_does(after, number)
}

// Each time round would leave fewer steps, and there can't be fewer than none.
proof fn circle_never_ends(db: State, number: Int, length: Int, steps: Int) {
  require length > 0 and db.ends_within(number, steps)
  claim db.after_joins(number, length) != number

  fewer_steps_are_left(db, number, length, steps)
  if db.after_joins(number, length) == number {
    circle_never_ends(db, number, length, steps - length)
  }
}

proof fn fewer_steps_are_left(db: State, number: Int, taken: Int, steps: Int) {
  require taken >= 0 and db.ends_within(number, steps)
  claim if db.after_joins(number, taken) is some(reached) { db.ends_within(reached, steps - taken) }

  if taken > 0 and db.joined_to(number) is some(main) {
    fewer_steps_are_left(db, main, taken - 1, steps - 1)
  }
}
