// The rules that every change has to follow, whichever mutation or job made it. If one is broken,
// nothing is saved. `stet prove` shows that no change breaks a rule that has a `proved require`.
part of state

pub State is saved_state.Stored {
  keeps_members = true
  keeps_jobs = true
  staff_role = Role.editor.rank()  // The lowest rank for an export that takes `Staff`.

  fn rules(before: State, after: State, edit tx: saved_state.Tx) {
    State { names, bureaus, editions, postings, complaints, readers, history } = after
    is_editor = tx.role >= Role.editor.rank()
    own_bureau = before.postings.get(tx.user_id)

    only_own_name = names.all_changes(before.names, (member_id, _, _) => member_id == tx.user_id)
    tx.guard_rule("only an editor can set someone else's name", only_own_name or is_editor)

    same_setup = bureaus.all_changes(before.bureaus, (_, _, _) => false)
      and editions.all_changes(before.editions, (_, _, _) => false)
      and postings.all_changes(before.postings, (_, _, _) => false)
    kept_setup = tx.keeps_rule("only an editor sets up the paper", is_editor or same_setup)
    proved require kept_setup

    own_reports = complaints.all_changes(before.complaints, (_, was, now) => {
      was?.report == now?.report or is_from(own_bureau, was, now)
    })

    own_readers = readers.all_old_rows(before.readers, reader => reader.owner == own_bureau)
      and readers.all_new_values(before.readers, reader => reader.owner, id => id == own_bureau)
    kept_reports = tx.keeps_rule(
      "a bureau writes only its own readers' complaints",
      is_editor or (own_reports and own_readers),
    )
    proved require kept_reports

    no_rulings = complaints.all_changes(before.complaints, (_, was, now) => has_no_ruling(was, now))
    kept_rulings = tx.keeps_rule("only an editor rules on a complaint", is_editor or no_rulings)
    proved require kept_rulings

    only_added =
      complaints.all_changes(before.complaints, (_, was, now) => keeps_wordings(was, now))
    kept_wordings = tx.keeps_rule("an approved wording is never rewritten", only_added)
    proved require kept_wordings

    own_printings = complaints.all_changes(before.complaints, (_, was, now) => {
      all_new_printings(was, now, printing => before.is_run_by(own_bureau, printing.edition_id))
    })

    kept_printings =
      tx.keeps_rule("a bureau records printings only for its own editions", own_printings)
    proved require kept_printings

    own_strikes = complaints.all_changes(before.complaints, (_, was, now) => {
      all_new_printings(now, was, printing => before.is_run_by(own_bureau, printing.edition_id))
    })

    kept_strikes = tx.keeps_rule(
      "only its own bureau or an editor strikes out a printing",
      is_editor or own_strikes,
    )
    proved require kept_strikes

    today = days.date_at(tx.now)
    true_printings = complaints.all_changes(before.complaints, (_, was, now) => {
      all_new_printings(was, now, printing => before.could_have_run(was, printing, today))
    })

    kept_true = tx.keeps_rule(
      "a printing has a possible date, and its day's corrections page",
      true_printings,
    )
    proved require kept_true

    whole_joins = complaints.all_changes(before.complaints, (_, was, now) => {
      was?.handling == now?.handling or after.carries_on(now)
    })

    kept_joins = tx.keeps_rule("joining a duplicate never lets an edition off", whole_joins)
    proved require kept_joins

    no_late_dismissal = complaints.all_new_values(
      before.complaints,
      complaint => complaint.handling is :dismissed(_) and not complaint.wordings.is_empty(),
      is_late => not is_late,
    )
    kept_upheld =
      tx.keeps_rule("a complaint that has a wording isn't turned down", no_late_dismissal)
    proved require kept_upheld

    is_recorded = complaints.all_changes(before.complaints, (number, _, now) => {
      now is not none and history.count_under(number) > before.history.count_under(number)
    })

    kept_record =
      tx.keeps_rule("no complaint is deleted, or changed without a line of history", is_recorded)
    proved require kept_record

    is_honest = history.all_old_rows(before.history, _ => false)
      and history.all_new_values(before.history, event => event.by, id => id == tx.user_id)
    kept_history = tx.keeps_rule("history is never altered, or put in another's name", is_honest)
    proved require kept_history
  }

  // These also run on every saved row when a new release starts.
  fn invariants(before: State, after: State, edit checks: saved_state.Checks) {
    State { bureaus, editions, postings, complaints, .. } = after

    places_stay = bureaus.all_changes(before.bureaus, (_, _, bureau) => bureau is not none)
      and editions.all_changes(before.editions, (_, _, edition) => edition is not none)
    checks.guard_rule("no bureau or edition is deleted", places_stay)

    bureaus_exist = editions.all_new_values(
      before.editions,
      edition => edition.bureau_id,
      id => bureaus.has(id),
    ) and postings.all_new_values(before.postings, id => id, id => bureaus.has(id))
    checks.guard_rule("an edition's or a person's bureau exists", bureaus_exist)

    editions_exist = complaints.all_new_values(
      before.complaints,
      complaint => complaint.appearances,
      appearances => appearances.all(appearance => editions.has(appearance.edition_id)),
    )
    checks.guard_rule("a story ran only in editions that exist", editions_exist)
  }
}

// In each function below, `was` and `now` are one complaint before and after a change.

fn is_from(bureau_id: Text?, was: Complaint?, now: Complaint?) -> Bool {
  bureau_id is not none
    and (was is none or was?.report.bureau_id == bureau_id)
    and now?.report.bureau_id == bureau_id
}

// A new complaint may list only the place where its reader saw the story.
fn has_no_ruling(was: Complaint?, now: Complaint?) -> Bool {
  after = now else return false
  before = was
    else return after.appearances.size == 1
      and after.wordings.is_empty()
      and after.handling is :active
  after.appearances == before.appearances
    and after.wordings == before.wordings
    and after.handling == before.handling
}

fn keeps_wordings(was: Complaint?, now: Complaint?) -> Bool {
  before = was else return true
  after = now else return false
  count = before.wordings.size
  count <= after.wordings.size and after.wordings[..count] == before.wordings
}

// With `was` and `now` swapped, this tests the printings that were removed.
fn all_new_printings(was: Complaint?, now: Complaint?, test: fn(Printing) -> Bool) -> Bool {
  after = now else return true
  after.printings.all(it => (was is some(before) and before.printings.has(it)) or test(it))
}

fn State.is_run_by(self, bureau_id: Text?, edition_id: Str) -> Bool {
  @editions.get(edition_id) is some(edition) and bureau_id == some(edition.bureau_id)
}

fn State.could_have_run(self, was: Complaint?, printing: Printing, today: Date) -> Bool {
  complaint = was else return false
  wording = complaint.wording(printing.version) else return false
  edition = @editions.get(printing.edition_id) else return false
  wording.approved_on <= printing.date <= today
    and printing.corrections_page == edition.corrections_page.on(printing.date)
}

// Whether all that a duplicate owed is owed under the complaint that it has joined.
fn State.carries_on(self, now: Complaint?) -> Bool {
  duplicate = now else return true
  :joined(number) = duplicate.handling else return true
  main = @complaints.get(number) else return false
  main.handling is :active
    and duplicate.appearances.all(appearance => main.appearances.has(appearance))
    and (duplicate.wordings.is_empty() or not main.wordings.is_empty())
}
