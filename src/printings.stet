// A bureau records where it printed a correction.
import calls { Seen }
import time { Date }
import server/backend { Tx }
import ../share/advice { Advice }
import ../share/days { date_text }
import ../share/pages { Page }
import ./access
import ./complaint { Complaint, Passage, Printing, Verdict }
import ./state { Burial, State, Strike }

// What the bureau says that it printed, and where. The server looks up the corrections page itself.
pub data Run { date: Date, page: Page, version: Int }

// None if the form objects to the date before it looks at the errors.
pub table foretold(advice: Advice) -> Verdict? {
  :counts_on(_, _)                => :counts
  :too_far_back(_)                => :buried
  :old_wording                    => :old_wording
  :too_early                      => :too_early
  :before_wording or :not_out_yet => none
}

// `latest` is the newest version that the person had seen, and `shown` is their form's advice. A
// printing that breaks the policy is saved like any other, since it did happen, and the desk needs
// to know.
export mutation record(
  edit db: State,
  edit tx: Tx,
  number: Int,
  edition_id: Text,
  latest: Seen<Int>,
  shown: Advice?,
  run: Run,
) {
  spec saved = (old db).active(number)
  spec entered = Printing {
    edition_id,
    date: run.date,
    page: run.page,
    version: run.version,
    corrections_page: (old db).editions.row(edition_id)?.corrections_page.on(run.date),
  }

  claim succeeds
    == (access.works_on(db, tx, edition_id)
      and saved is some(was)
      and latest.value == was.wordings.size
      and could_have_run(was, edition_id, run, days.date_at(tx.now))
      and shown is some(advice)
      and foretold(advice) == was.verdict(entered))

  // No printing gets a verdict that its form didn't show.
  claim if succeeds {
    shown is some(advice) and foretold(advice) == db.complaints.row(number)?.verdict(entered)
  }

  // What's saved is what was entered, with the corrections page of that day.
  claim if succeeds and saved is some(was) {
    db.complaints.row(number)?.printings is some(printings)
      and printings == was.printings + [entered]
      and db.has_saved(old db, number, Complaint { ..was, printings })
  }

  // It's a burial, against the sender's bureau, exactly if that's its verdict now.
  spec burial_key = (number, (old db).burials.count_under(number))
  claim db.burials.differs_only_at((old db).burials, burial_key)
  claim if succeeds and db.complaints.row(number)?.verdict(entered) == :buried {
    db.postings.row(tx.user_id) is some(bureau_id)
      and db.burials.row(burial_key) == Burial { printing: entered, bureau_id }
  } else {
    identical(db.burials, (old db).burials)
  }

  viewer = access.actor(db, tx)
  edition = access.own_edition(db, viewer, edition_id)
  var complaint = access.active_complaint(db, viewer, number)
  latest.check_unchanged(complaint.wordings.size, message: wording_changed)

  Run { date, page, version } = run
  corrections_page = edition.corrections_page.on(date)
  printing = Printing { edition_id, date, page, version, corrections_page }
  check_printing(complaint, printing, days.date_at(tx.now))
  complaint.printings.push(printing)
  verdict = complaint.verdict(printing)
  if not (shown is some(advice) and foretold(advice) == verdict) {
    fail calls.invalid("Nothing was saved, since the advice has changed. Read it, and press again.")
  }

  if verdict is :buried { db.add_burial(number, printing, edition.bureau_id) }
  db.save(tx, number, complaint, :printed(printing))
}

pub spec fn could_have_run(complaint: Complaint, edition_id: Str, run: Run, today: Date) -> Bool {
  1 <= run.version <= complaint.wordings.size
    and complaint.wordings[run.version - 1].approved_on < run.date <= today
    and complaint.appearances.any(error => error.edition_id == edition_id and error.date < run.date)
    and every other in complaint.printings {
      other.edition_id != edition_id or other.date != run.date or other.page != run.page
    }
}

const wording_changed = "The wording has changed. Check which one you printed, and try again."

fn check_printing(complaint: Complaint, printing: Printing, today: Date) {
  if not complaint.ran_in(printing.edition_id) {
    fail calls.invalid("That edition isn't on this complaint's list, so it owes nothing.")
  }

  wording = complaint.wording(printing.version)
    else fail calls.invalid("That wording hasn't been approved.")
  if printing.date > today {
    fail calls.invalid(
      "That day's paper hasn't come out yet. Record it once it has.",
      field: "date",
    )
  }

  if printing.date <= wording.approved_on {
    approved_on = date_text(wording.approved_on)
    fail calls.invalid(
      "That wording wasn't approved until {approved_on}, so it has to be in a later paper.",
      field: "date",
    )
  }

  if not complaint.appearances.any(error => printing.follows(error)) {
    fail calls.invalid("A correction has to be in a later paper than the error.", field: "date")
  }

  if complaint.printings.any(other => other.has_same_place(printing)) {
    fail calls.invalid("A printing on that date and page is recorded already.")
  }
}

// For a printing that was recorded by mistake. It stays in the history.
export mutation strike_out(
  edit db: State,
  edit tx: Tx,
  number: Int,
  printing: Printing,
  reason: Passage,
) {
  spec saved = (old db).active(number)
  claim succeeds
    == (db.editions.row(printing.edition_id) is not none
      and (access.by_editor(tx) or access.works_on(db, tx, printing.edition_id))
      and saved is some(was)
      and was.printings.has(printing))
  claim if succeeds and saved is some(was) {
    db.has_saved(old db, number, Complaint {
      ..was,
      printings: was.printings.filter(it => it != printing),
    })
  }

  // It marks the burial that's standing on that date and page, and no other.
  claim if succeeds {
    every key: (Int, Int) {
      db.burials.row(key) == match (old db).burials.row(key) {
        some(it)
          if key.0 == number and it.strike is none and it.printing.has_same_place(printing) =>
            some(Burial { ..it, strike: Strike { by: tx.user_id, reason } })
        other => other
      }
    }
  }

  viewer = access.actor(db, tx)
  if not viewer.may_strike_out(access.edition(db, printing.edition_id)) {
    fail calls.forbidden("Only that edition's bureau or an editor can strike out its printing.")
  }

  var complaint = access.active_complaint(db, viewer, number)
  if not complaint.printings.has(printing) {
    fail calls.invalid("Someone has already struck that out.")
  }

  complaint.printings.retain(other => other != printing)
  db.strike_burial(number, printing, Strike { by: tx.user_id, reason })
  db.save(tx, number, complaint, :struck_out(printing, reason))
}
