// The rules that every change has to follow, whichever mutation or job made it. If one is broken,
// nothing is saved. `stet prove` shows that no change breaks a rule that has a `proved require`.
part of state

pub State is saved_state.Stored {
  keeps_members = true
  keeps_jobs = true
  staff_role = Role.editor.rank()  // The lowest rank for an export that takes `Staff`.

  fn rules(before: State, after: State, edit tx: saved_state.Tx) {
    // A new table won't compile until it's listed here, so that it isn't left without a rule.
    State {
      names,
      bureaus: _,
      editions: _,
      postings: _,
      inviters,
      complaints: _,
      readers: _,
      history: _,
      burials: _,
      no_paper_days,
    } = after

    is_editor = tx.role >= Role.editor.rank()
    own_bureau = before.postings.get(tx.user_id)

    only_own_name = names.all_changes(before.names, (member_id, _, _) => member_id == tx.user_id)
    kept_names =
      tx.keeps_rule("only an editor can set someone else's name", only_own_name or is_editor)
    proved require kept_names

    kept_inviters = tx.keeps_rule(
      "only an editor sends or withdraws an invitation, and sends it in their own name",
      inviters.all_changes(before.inviters, (_, _, sender_id) => {
        is_editor and (sender_id is none or sender_id == tx.user_id)
      }),
    )
    proved require kept_inviters

    kept_setup = tx.keeps_rule(
      "only an editor sets up the paper",
      is_editor or leaves_setup_alone(before, after),
    )
    proved require kept_setup

    kept_days = tx.keeps_rule(
      "only an editor enters or removes a day with no paper",
      is_editor or no_paper_days.all_changes(before.no_paper_days, (_, _, _) => false),
    )
    proved require kept_days

    kept_pages = tx.keeps_rule(
      "once a day has begun, no edition's corrections page for it changes",
      keeps_past_corrections_pages(before, after, days.date_at(tx.now)),
    )
    proved require kept_pages

    kept_owners = tx.keeps_rule(
      "once a day has ended, no edition's bureau for it changes",
      keeps_past_bureaus(before, after, days.date_at(tx.now)),
    )
    proved require kept_owners

    kept_deadlines = tx.keeps_rule(
      "once a day has ended, its deadlines never change",
      keeps_ended_deadlines(before, after, days.date_at(tx.now)),
    )
    proved require kept_deadlines

    kept_burials = tx.keeps_rule(
      "a burial stays against the bureau that recorded it, and can only be struck out",
      keeps_burials(before, after, tx.user_id, own_bureau),
    )
    proved require kept_burials

    kept_reports = tx.keeps_rule(
      "a bureau writes only its own readers' complaints",
      is_editor or writes_only_own_reports(before, after, own_bureau),
    )
    proved require kept_reports

    kept_rulings = tx.keeps_rule(
      "only an editor rules on a complaint",
      is_editor or makes_no_ruling(before, after),
    )
    proved require kept_rulings

    kept_printings = tx.keeps_rule(
      "a bureau records printings only for its own editions",
      records_only_own_printings(before, after, own_bureau),
    )
    proved require kept_printings

    kept_strikes = tx.keeps_rule(
      "only its own bureau or an editor strikes out a printing",
      is_editor or strikes_only_own_printings(before, after, own_bureau),
    )
    proved require kept_strikes

    kept_wordings = tx.keeps_rule(
      "an approved wording is never rewritten, or turned down",
      keeps_wordings(before, after),
    )
    proved require kept_wordings

    kept_approvals = tx.keeps_rule(
      "a wording is saved with who approved it, and the day",
      signs_new_wordings(before, after, tx.user_id, days.date_at(tx.now)),
    )
    proved require kept_approvals

    kept_dates = tx.keeps_rule(
      "a printing has a possible date, and its day's corrections page",
      records_only_possible_printings(before, after, days.date_at(tx.now)),
    )
    proved require kept_dates

    kept_joins =
      tx.keeps_rule("joining a duplicate never lets an edition off", joins_carry_on(before, after))
    proved require kept_joins

    kept_history = tx.keeps_rule(
      "every change to a complaint is in its history, which is never altered",
      keeps_history(before, after, tx.user_id),
    )
    proved require kept_history

    kept_reasons = tx.keeps_rule(
      "the history keeps earlier words, and why an appearance or a printing was taken off",
      history_keeps_what_goes(before, after),
    )
    proved require kept_reasons

    // So a duplicate's file can always say why one of its appearances was let off.
    if not tx.skips_proof {
      proved require if before.accounts_for_joins() { after.accounts_for_joins() }
    }

    // So an entry in a bureau's record lasts, as lasting.stet shows.
    if not tx.skips_proof {
      proved require keeps_the_past(before, after, days.date_at(tx.now))
    }

    // So nothing is entered for a deadline that was replaced, let off or joined before it ended.
    if not tx.skips_proof {
      proved require leaves_no_stray_deadline(before, after, days.date_at(tx.now))
    }

    // So no edition is shown as due on a day with no paper, as shifts.stet shows.
    if not tx.skips_proof {
      proved require keeps_deadlines_in_papers(before, after, days.date_at(tx.now))
    }
  }

  // These also run on every saved row when a new release starts.
  fn invariants(before: State, after: State, edit checks: saved_state.Checks) {
    State { bureaus, editions, postings, complaints, .. } = after

    places_stay = bureaus.all_changes(before.bureaus, (_, _, bureau) => bureau is not none)
      and editions.all_changes(before.editions, (_, _, edition) => edition is not none)
    kept_places = checks.keeps_rule("no bureau or edition is deleted", places_stay)
    proved require kept_places

    bureaus_exist = editions.all_new_values(
      before.editions,
      edition => edition.bureau_id,
      id => bureaus.has(id),
    ) and postings.all_new_values(before.postings, id => id, id => bureaus.has(id))
    kept_bureaus = checks.keeps_rule("an edition's or a person's bureau exists", bureaus_exist)
    proved require kept_bureaus

    editions_exist = complaints.all_new_values(
      before.complaints,
      complaint => complaint.appearances,
      appearances => appearances.all(appearance => editions.has(appearance.edition_id)),
    )
    checks.guard_rule("a story ran only in editions that exist", editions_exist)

    kept_first_papers = checks.keeps_rule(
      "no deadline is earlier than the first paper that could meet it",
      sets_only_fair_deadlines(before, after),
    )
    proved require kept_first_papers

    kept_readers = checks.keeps_rule(
      "a complaint and its reader stay with the bureau that took it",
      keeps_readers_with_their_bureaus(before, after),
    )
    proved require kept_readers

    // The first test settles any change. A start may need the second, which walks every chain.
    joins_only_ends = joins_only_ends_of_chains(before, after)
    chains_end = joins_only_ends or after.has_no_circle()
    kept_chains =
      checks.keeps_rule("a join never names the complaint itself, or forms a circle", chains_end)
    proved require kept_chains

    // The guard is enough: every chain ends, whatever rows the server started with.
    proof all_chains_still_end(before, after)
    proved require if before.all_chains_end() and checks.have_passed() {
      (if joins_only_ends { altered_chains_end(before, after) }) and after.all_chains_end()
    }
  }
}
