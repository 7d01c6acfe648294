// An editor joins complaints that are about the same error, and separates them again.
import calls { Seen }
import time { Date }
import server/backend { Staff, Tx }
import ../share/days
import ./access
import ./complaint { Appearance, Complaint }
import ./rulings { Basis }
import ./state { State }

// A duplicate's current words, which a join ends, and the main complaint's, which take their place.
pub data Replacement { ended: Text, kept: Text }

// None unless both have a wording, and their current words differ.
pub fn replacement(duplicate: Complaint, main: Complaint) -> Replacement? {
  (ended, kept) = (try duplicate.wordings.last()?.text, try main.wordings.last()?.text)
  if ended == kept { none } else { Replacement { ended, kept } }
}

// The main complaint takes on every appearance of the duplicate, so it may be reopened. `confirmed`
// has the words that the editor was shown, if they were asked.
export mutation join(
  _: Staff,
  edit db: State,
  edit tx: Tx,
  seen_duplicate: Seen<Basis>,
  seen_main: Seen<Basis>,
  confirmed: Replacement? = none,
) {
  spec from = seen_duplicate.value.number
  spec into = seen_main.value.number
  spec both_as_seen = (rulings.as_seen(old db, seen_duplicate), rulings.as_seen(old db, seen_main))
  spec is_valid = from != into
    and both_as_seen is (some(old_duplicate), some(old_main))
    and ends_no_wording_unconfirmed(old_duplicate, old_main, confirmed)

  // Only a valid join is accepted, and an editor's always is.
  claim if succeeds { is_valid }
  claim if is_valid and access.by_editor(tx) { succeeds }

  // The duplicate is joined, and the main complaint takes on its appearances.
  spec day_now = days.date_at((old tx).now)
  claim if succeeds and both_as_seen is (some(old_duplicate), some(old_main)) {
    has_joined(db, from, old_duplicate, into, day_now)
      and has_taken_on(db, into, old_main, old_duplicate.appearances, day_now)
  }

  // Both files say so in their history, and no other complaint changes.
  claim db.only_adds_lines(old db, tx.user_id)
  claim if succeeds {
    every number: Int {
      if number == from or number == into {
        db.history.count_under(number) > (old db).history.count_under(number)
      } else {
        db.complaints.row(number) == (old db).complaints.row(number)
      }
    }
  }

  (duplicate_number, main_number) = (seen_duplicate.value.number, seen_main.value.number)
  if duplicate_number == main_number {
    fail calls.invalid("A complaint can't be joined to itself.")
  }

  var duplicate = rulings.complaint_as_seen(db, tx, seen_duplicate)
  var main = rulings.complaint_as_seen(db, tx, seen_main)

  // Otherwise an approved correction would stop being owed, and could then be turned down.
  if main.wordings.is_empty() and not duplicate.wordings.is_empty() {
    fail calls.invalid(
      "Only #{duplicate_number} has an approved wording, so open #{main_number} and join it to this one."
    )
  }

  if replacement(duplicate, main) is some(needed) and confirmed != needed {
    fail calls.invalid(
      "The wordings have changed since you were shown them. Try again, and compare them."
    )
  }

  today = days.date_at(tx.now)
  main.add_appearances(duplicate.appearances, db.no_paper_days, today)
  duplicate.stop_deadlines(today)
  duplicate.handling = :joined(main_number)
  db.save(tx, main_number, main, :took_in(duplicate_number))
  db.save(tx, duplicate_number, duplicate, :joined_to(main_number))
}

// The duplicate's wording, if it has one, gives way to the same words, or to others that the editor
// has confirmed.
spec fn ends_no_wording_unconfirmed(
  duplicate: Complaint,
  main: Complaint,
  confirmed: Replacement?,
) -> Bool {
  ended = duplicate.wordings.last()?.text else return true
  kept = main.wordings.last()?.text else return false
  ended == kept or confirmed == Replacement { ended, kept }
}

// The duplicate is as it `was`, apart from its join and its running deadlines.
spec fn has_joined(db: State, number: Int, was: Complaint, main_number: Int, today: Date) -> Bool {
  db.complaints.row(number) is some(now)
    and now == Complaint { ..was, handling: :joined(main_number), deadlines: now.deadlines }
    and now.keeps_deadline_rules(was, db.no_paper_days, today)
}

// The main complaint has gained these appearances, with deadlines, and nothing else.
spec fn has_taken_on(
  db: State,
  number: Int,
  was: Complaint,
  gained: [Appearance],
  today: Date,
) -> Bool {
  db.complaints.row(number) is some(now)
    and now == Complaint { ..was, appearances: now.appearances, deadlines: now.deadlines }
    and now.has_started_only_new(was, db.no_paper_days, today)
    and now.keeps_deadline_rules(was, db.no_paper_days, today)
    and every it: Appearance {
      now.appearances.has(it) == (was.appearances.has(it) or gained.has(it))
    }
}

// The main complaint keeps the appearances that it gained, since the editor may have checked them.
export mutation separate(_: Staff, edit db: State, edit tx: Tx, number: Int, main_number: Int) {
  spec saved = (old db).complaints.row(number)
  claim if access.by_editor(tx) { succeeds == (saved?.handling == :joined(main_number)) }
  claim if succeeds and saved is some(was) {
    db.complaints.row(number) is some(now)
      and (every error in now.appearances {
        now.has_fresh_deadline(error, db.no_paper_days, days.date_at(tx.now))
      })
      and now.keeps_deadline_rules(was, db.no_paper_days, days.date_at(tx.now))
      and db.has_saved(old db, number, Complaint {
        ..was,
        handling: :active,
        deadlines: now.deadlines,
      })
  }

  var duplicate = access.complaint(db, access.actor(db, tx), number)
  if duplicate.handling != :joined(main_number) {
    fail calls.invalid("Complaint #{number} is no longer joined to #{main_number}.")
  }

  duplicate.handling = :active
  duplicate.restart_deadlines(db.no_paper_days, days.date_at(tx.now))
  db.save(tx, number, duplicate, :separated(number, main_number))
  db.log(tx, main_number, :separated(number, main_number))
}
