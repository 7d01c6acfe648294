// The tests that rules.stet makes of a change. In each, `was` and `now` are one complaint before
// and after it. `own_bureau` is where the person who made the change is posted.
part of state

fn leaves_setup_alone(before: State, after: State) -> Bool {
  after.bureaus.all_changes(before.bureaus, (_, _, _) => false)
    and after.editions.all_changes(before.editions, (_, _, _) => false)
    and after.postings.all_changes(before.postings, (_, _, _) => false)
}

fn keeps_past_corrections_pages(before: State, after: State, today: Date) -> Bool {
  after.editions.all_changes(before.editions, (_, was, now) => {
    (some(earlier), some(later)) = (was, now) else return true
    later.corrections_page.has_same_past(earlier.corrections_page, today)
  })
}

fn keeps_past_bureaus(before: State, after: State, today: Date) -> Bool {
  after.editions.all_changes(before.editions, (_, was, now) => {
    earlier = was else return true
    later = now else return false
    later.has_same_past(earlier, today)
  })
}

fn keeps_ended_deadlines(before: State, after: State, today: Date) -> Bool {
  after.complaints.all_changes(before.complaints, (_, was, now) => {
    later = now else return false
    earlier = was else return later.ended_deadlines(today).is_empty()
    later.ended_deadlines(today) == earlier.ended_deadlines(today)
  })
}

spec fn leaves_no_stray_deadline(before: State, after: State, today: Date) -> Bool {
  every number: Int {
    if before.complaints.row(number)?.has_no_stray_deadline(today) != false {
      after.complaints.row(number)?.has_no_stray_deadline(today) != false
    }
  }
}

spec fn keeps_deadlines_in_papers(before: State, after: State, today: Date) -> Bool {
  every number: Int {
    if before.complaints.row(number)?.deadlines_fit(before.no_paper_days, today) != false {
      after.complaints.row(number)?.deadlines_fit(after.no_paper_days, today) != false
    }
  }
}

// At a start, every complaint is new, so all of them are tested.
fn sets_only_fair_deadlines(before: State, after: State) -> Bool {
  after.complaints.all_changes(before.complaints, (_, was, now) => {
    now?.has_fair_deadlines() != false or was?.has_fair_deadlines() == false
  })
}

// A burial is added by its own bureau, and then can only be marked, once, by whoever strikes it
// out.
fn keeps_burials(before: State, after: State, user_id: Str, own_bureau: Text?) -> Bool {
  after.burials.all_changes(before.burials, (_, was, now) => {
    later = now else return false
    earlier = was else return later.bureau_id == own_bureau and later.strike is none
    later == earlier
      or (Burial { ..later, strike: none } == earlier and later.strike?.by == user_id)
  })
}

fn writes_only_own_reports(before: State, after: State, own_bureau: Text?) -> Bool {
  own_reports = after.complaints.all_changes(before.complaints, (_, was, now) => {
    if was?.report == now?.report { return true }
    own_bureau is not none
      and (was is none or was?.report.bureau_id == own_bureau)
      and now?.report.bureau_id == own_bureau
  })

  own_reports
    and after.readers.all_old_rows(before.readers, reader => reader.owner == own_bureau)
    and after.readers.all_new_values(before.readers, reader => reader.owner, id => id == own_bureau)
}

// A reader's row says who may open it, so it has to name the bureau that the complaint does.
fn keeps_readers_with_their_bureaus(before: State, after: State) -> Bool {
  readers_match =
    after.readers.all_changes(before.readers, (number, _, _) => after.has_own_reader(number))
  readers_match and after.complaints.all_changes(before.complaints, (number, was, now) => {
    if was is none {
      after.has_own_reader(number)
    } else {
      was?.report.bureau_id == now?.report.bureau_id
    }
  })
}

fn State.has_own_reader(self, number: Int) -> Bool {
  @complaints.get(number) is some(complaint)
    and @readers.get(number)?.owner == (complaint.report.bureau_id else "")
}

fn makes_no_ruling(before: State, after: State) -> Bool {
  after.complaints.all_changes(before.complaints, (_, was, now) => {
    later = now else return false
    earlier = was else return is_untouched(later)
    later.appearances == earlier.appearances
      and later.wordings == earlier.wordings
      and later.handling == earlier.handling
      and later.deadlines == earlier.deadlines
  })
}

// A new complaint may list only the place where its reader saw the story.
fn is_untouched(complaint: Complaint) -> Bool {
  complaint.appearances.size == 1
    and complaint.wordings.is_empty()
    and complaint.handling is :active
    and complaint.deadlines.is_empty()
}

fn keeps_wordings(before: State, after: State) -> Bool {
  only_added = after.complaints.all_changes(before.complaints, (_, was, now) => {
    earlier = was else return true
    later = now else return false
    count = earlier.wordings.size
    count <= later.wordings.size and later.wordings[..count] == earlier.wordings
  })

  none_turned_down = after.complaints.all_new_values(
    before.complaints,
    complaint => complaint.handling is :dismissed(_) and not complaint.wordings.is_empty(),
    is_turned_down => not is_turned_down,
  )

  only_added and none_turned_down
}

// A printing's date is judged by its wording's, and the file names who approved it.
fn signs_new_wordings(before: State, after: State, user_id: Str, today: Date) -> Bool {
  after.complaints.all_changes(before.complaints, (_, was, now) => {
    later = now else return true
    count = min(was?.wordings.size else 0, later.wordings.size)
    later.wordings[count..].all(it => it.approved_by == user_id and it.approved_on == today)
  })
}

fn records_only_own_printings(before: State, after: State, own_bureau: Text?) -> Bool {
  after.complaints.all_changes(before.complaints, (_, was, now) => {
    all_printings_only_in(now, was, printing => before.is_run_by(own_bureau, printing.edition_id))
  })
}

fn strikes_only_own_printings(before: State, after: State, own_bureau: Text?) -> Bool {
  after.complaints.all_changes(before.complaints, (_, was, now) => {
    all_printings_only_in(was, now, printing => before.is_run_by(own_bureau, printing.edition_id))
  })
}

fn records_only_possible_printings(before: State, after: State, today: Date) -> Bool {
  after.complaints.all_changes(before.complaints, (_, was, now) => {
    all_printings_only_in(now, was, printing => {
      wording = was?.wording(printing.version) else return false
      edition = before.editions.get(printing.edition_id) else return false
      wording.approved_on < printing.date <= today
        and printing.corrections_page == edition.corrections_page.on(printing.date)
    })
  })
}

// Tests each printing that `first` has and `second` doesn't.
fn all_printings_only_in(
  first: Complaint?,
  second: Complaint?,
  test: fn(Printing) -> Bool,
) -> Bool {
  complaint = first else return true
  complaint.printings.all(it => (second is some(other) and other.printings.has(it)) or test(it))
}

fn State.is_run_by(self, bureau_id: Text?, edition_id: Str) -> Bool {
  @editions.get(edition_id) is some(edition) and bureau_id == some(edition.bureau_id)
}

// All that a duplicate owed has to be owed under the complaint that it joins.
fn joins_carry_on(before: State, after: State) -> Bool {
  after.complaints.all_changes(before.complaints, (_, was, now) => {
    duplicate = now else return true
    if was?.handling == duplicate.handling { return true }
    :joined(number) = duplicate.handling else return true
    main = after.complaints.get(number) else return false
    main.handling is :active
      and duplicate.appearances.all(appearance => main.appearances.has(appearance))
      and (duplicate.wordings.is_empty() or not main.wordings.is_empty())
  })
}

// Only a new join can close a circle, and it can't if the complaint that it joins isn't joined.
fn joins_only_ends_of_chains(before: State, after: State) -> Bool {
  after.complaints.all_changes(before.complaints, (_, was, now) => {
    duplicate = now else return false
    if was?.handling == duplicate.handling { return true }
    :joined(number) = duplicate.handling else return true
    after.complaints.get(number) is some(main) and main.handling is not :joined(_)
  })
}

fn keeps_history(before: State, after: State, user_id: Str) -> Bool {
  is_recorded = after.complaints.all_changes(before.complaints, (number, _, now) => {
    now is not none and after.history.count_under(number) > before.history.count_under(number)
  })

  is_recorded
    and after.history.all_old_rows(before.history, _ => false)
    and after.history.all_new_values(before.history, event => event.by, id => id == user_id)
}

// Whatever a change takes from a complaint has to be in the first line that it adds to the history.
fn history_keeps_what_goes(before: State, after: State) -> Bool {
  after.complaints.all_changes(before.complaints, (number, was, now) => {
    (some(earlier), some(later)) = (was, now) else return true
    deed = after.history.get((number, before.history.count_under(number)))?.deed
    (later.report == earlier.report or deed == :amended(earlier.report))
      and earlier.appearances.all(
        it => later.appearances.has(it) or (deed is some(:unlisted(gone, _)) and gone == it)
      )
      and earlier.printings.all(
        it => later.printings.has(it) or (deed is some(:struck_out(gone, _)) and gone == it)
      )
  })
}
