// Proves that an entry outlasts any change that the rules allow. Nothing calls this code.
part of state

// rules.stet has this proved of every change.
pub spec fn keeps_the_past(before: State, after: State, today: Date) -> Bool {
  (every id: Text {
    if before.editions.row(id) is some(was) {
      after.editions.row(id) is some(now)
        and every day: Date { day >= today or now.bureau_on(day) == was.bureau_on(day) }
    }
  })
    and every number: Int {
      if before.complaints.row(number) is some(was) {
        after.complaints.row(number) is some(now)
          and now.ended_deadlines(today) == was.ended_deadlines(today)
          and was.wordings.size <= now.wordings.size
          and now.wordings[..was.wordings.size] == was.wordings
      }
    }
}

// Once a deadline has ended, its entry never goes, and keeps its day and bureau. Whether it was met
// stays too, unless the complaint's printings change.
pub proof fn entries_last(
  before: State,
  after: State,
  today: Date,
  number: Int,
  edition_id: Text,
  day: Date,
) {
  require keeps_the_past(before, after, today) and day < today

  claim if before.editions.row(edition_id) is some(edition) {
    after.editions.row(edition_id)?.bureau_on(day) == edition.bureau_on(day)
  }

  claim if before.complaints.row(number) is some(was) {
    after.complaints.row(number) is some(now)
      and (now.result_among(now.deadlines, edition_id, day, today) is none)
        == (was.result_among(was.deadlines, edition_id, day, today) is none)
  }

  // The rules also have it that no deadline or printing is saved for a wording that isn't approved
  // yet.
  claim if before.complaints.row(number) is some(was)
      and after.complaints.row(number) is some(now)
      and now.printings == was.printings
      and was.has_fair_deadlines()
      and (every it in was.printings { it.version <= was.wordings.size }) {
    now.result_among(now.deadlines, edition_id, day, today)
      == was.result_among(was.deadlines, edition_id, day, today)
  }
}
