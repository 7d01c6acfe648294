// A complaint that others have joined may itself be joined. `State.invariants` has it that such a
// chain always ends, which the walks below rely on.
part of state

pub fn State.main_of(self, number: Int) -> Int {
  claim @complaints.row(result) is some(last) and last.handling is not :joined(_)
  claim result == number or @is_under(number, result)

  var main = number
  while @complaint(main).handling is :joined(next) {
    invariant main == number or @is_under(number, main)

    proof join_puts_under(self, main, next)
    proof under_carries_on(self, number, main, next)
    main = next
  }

  main
}

// The complaints that its joins lead through, with the nearest first.
pub fn State.chain_above(self, number: Int) -> List<Int> {
  claim every other: Int { result.has(other) == @is_under(number, other) }

  var chain = List<Int>(), main = number
  while @complaint(main).handling is :joined(next) {
    invariant every other: Int {
      @is_under(number, other) == (chain.has(other) or @is_under(main, other))
    }

    proof under_is_by_the_next_join(self, main)
    chain.push(next)
    main = next
  }

  proof under_is_by_the_next_join(self, main)
  chain
}

pub fn State.duplicates_of(self, number: Int) -> List<Int> {
  claim every other: Int { result.has(other) == @is_under(other, number) }

  var found = List<Int>(), waiting: List<Int> = [number]
  while waiting.pop() is some(main) {
    invariant every it in found { @is_under(it, number) }
    invariant every it in waiting { it == number or found.has(it) }
    invariant every other: Int {
      if @joined_to(other) is some(its_main) and (its_main == number or found.has(its_main)) {
        found.has(other) or waiting.has(its_main)
      }
    }

    duplicates = @complaints.all_with_key(it => it.joined_to, main).keys()
    prove every other: Int { duplicates.has(other) == (@joined_to(other) == main) }
    prove every it in duplicates { @is_under(it, number) } by {
      join_puts_under(self, it, main)
      under_carries_on(self, it, main, number)
    }

    found.extend(duplicates)
    waiting.extend(duplicates)
  }

  proof none_under_is_missed(self, number, found)
  found.sorted()
}

fn State.has_no_circle(self) -> Bool {
  claim if result { @all_chains_end() }

  numbers = @complaints.all().keys()
  for at, number in numbers {
    invariant every done in numbers[..at] { @chain_ends(done) }

    if not @reaches_main(number) { return false }
  }

  true
}

// No chain is longer than the number of complaints, unless it goes round in a circle.
fn State.reaches_main(self, number: Int) -> Bool {
  claim if result { @chain_ends(number) }

  var current = number
  for _ in 0..@complaints.size() {
    invariant if @chain_ends(current) { @chain_ends(number) }

    proof chain_ends_if_the_rest_does(self, current)
    complaint = @complaints.get(current) else return false
    :joined(next) = complaint.handling else return true
    current = next
  }

  false
}

spec fn State.joined_to(self, number: Int) -> Int? {
  if @complaints.row(number)?.handling is some(:joined(main)) { main } else { none }
}

// Whether at most this many joins lead to a complaint that exists and isn't joined.
spec fn State.ends_within(self, number: Int, steps: Int) -> Bool {
  if steps < 0 or @complaints.row(number) is none { return false }
  main = @joined_to(number) else return true
  @ends_within(main, steps - 1)
}

spec data Steps { count: Int }

spec fn State.chain_ends(self, number: Int) -> Bool {
  any steps: Steps { @ends_within(number, steps.count) }
}

spec fn State.all_chains_end(self) -> Bool {
  every number: Int {
    if @complaints.row(number) is not none { @chain_ends(number) }
  }
}

pub proof fn all_chains_end_at_first() { claim State {}.all_chains_end() }

// Where a chain has got to after this many joins, or none if it doesn't have so many.
spec fn State.after_joins(self, number: Int, steps: Int) -> Int? {
  claim if result is some(reached) { Int.min_value() <= reached <= Int.max_value() }

  if steps <= 0 { return number }
  @after_joins(try @joined_to(number), steps - 1)
}

// One join or more lead from `duplicate` to `main`.
pub spec fn State.is_under(self, duplicate: Int, main: Int) -> Bool {
  any steps: Steps {
    steps.count > 0 and @after_joins(duplicate, steps.count) == main
  }
}

// `number`'s joins end at `main`, which is at this stage.
pub spec fn State.shares_fate(self, number: Int, main: Int, stage: Stage) -> Bool {
  @is_under(number, main) and @complaints.row(main)?.stage() == stage and stage is not :joined
}

spec fn State.has_taken_off(self, number: Int, error: Appearance) -> Bool {
  any line: Int {
    @history.row((number, line))?.deed is some(:unlisted(gone, _)) and gone == error
  }
}

spec fn State.lists(self, number: Int, error: Appearance) -> Bool {
  @complaints.row(number) is some(complaint) and complaint.appearances.has(error)
}

// Whatever a duplicate lists is on the complaint that it joined, or in that one's history.
pub spec fn State.accounts_for_joins(self) -> Bool {
  every number: Int {
    every error: Appearance {
      if @joined_to(number) is some(main) and @lists(number, error) {
        @lists(main, error) or @has_taken_off(main, error)
      }
    }
  }
}

pub proof fn joins_are_accounted_for_at_first() { claim State {}.accounts_for_joins() }

// It's in the history of a complaint that the duplicate's joins lead through.
spec fn State.has_taken_off_above(self, duplicate: Int, error: Appearance) -> Bool {
  any above: Int { @is_under(duplicate, above) and @has_taken_off(above, error) }
}

// However long the chain, an appearance that's missing at its end was taken off along the way.
pub proof fn what_is_missing_was_taken_off(
  db: State,
  duplicate: Int,
  main: Int,
  error: Appearance,
) {
  require db.accounts_for_joins() and db.is_under(duplicate, main)
  require db.lists(duplicate, error) and not db.lists(main, error)
  claim db.has_taken_off_above(duplicate, error)

  prove every steps: Steps {
    if db.after_joins(duplicate, steps.count) == main { db.has_taken_off_above(duplicate, error) }
  } by {
    taken_off_within(db, duplicate, main, error, steps.count)
  }
}

// A join never names the complaint itself, and no run of joins leads back to it.
pub proof fn joins_form_no_circle(db: State, number: Int, length: Int) {
  require db.all_chains_end() and length > 0
  claim db.after_joins(number, length) != number

  prove every steps: Steps {
    if db.ends_within(number, steps.count) { db.after_joins(number, length) != number }
  } by {
    circle_never_ends(db, number, length, steps.count)
  }
}
