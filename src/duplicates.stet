// An editor joins complaints that are about the same error, and separates them again.
import calls { Seen }
import server/backend { Staff, Tx }
import ../share/days
import ./access
import ./complaint { Appearance, Complaint }
import ./rulings { Basis }
import ./state { State }

// A duplicate's current words, which a join ends, and the main complaint's, which take their place.
pub data Replacement { ended: Text, kept: Text }

// None unless both have a wording, and their current words differ.
pub fn replacement(duplicate: Complaint, main: Complaint) -> Replacement? {
  (ended, kept) = (try duplicate.wordings.last()?.text, try main.wordings.last()?.text)
  if ended == kept { none } else { Replacement { ended, kept } }
}

// The main complaint takes on every appearance of the duplicate, so it may be reopened. `confirmed`
// has the words that the editor was shown, if they were asked.
export mutation join(
  _: Staff,
  edit db: State,
  edit tx: Tx,
  seen_duplicate: Seen<Basis>,
  seen_main: Seen<Basis>,
  confirmed: Replacement? = none,
) {
  // No approved wording gives way to different words, unless the editor has confirmed both.
  claim if succeeds
      and (old db).complaints.row(seen_duplicate.value.number)?.wordings.last() is some(ended) {
    db.complaints.row(seen_main.value.number)?.wordings.last() is some(kept)
      and (kept.text == ended.text
        or confirmed == Replacement { ended: ended.text, kept: kept.text })
  }

  claim if access.by_editor(tx) {
    succeeds
      == (seen_duplicate.value.number != seen_main.value.number
        and rulings.as_seen(old db, seen_duplicate) is some(joining)
        and rulings.as_seen(old db, seen_main) is some(joined)
        and (joining.wordings.is_empty() or not joined.wordings.is_empty())
        and if joining.wordings.last()?.text is some(ended)
            and joined.wordings.last()?.text is some(kept) {
              ended == kept or confirmed == Replacement { ended, kept }
            })
  }

  claim if succeeds and (old db).complaints.row(seen_duplicate.value.number) is some(was) {
    db.complaints.row(seen_duplicate.value.number) is some(now)
      and now.keeps_deadline_rules(was, db.no_paper_days, days.date_at(tx.now))
      and now
        == Complaint { ..was, handling: :joined(seen_main.value.number), deadlines: now.deadlines }
  }

  // The main complaint gains the duplicate's appearances, with deadlines, and nothing else.
  claim if succeeds
      and (old db).complaints.row(seen_duplicate.value.number) is some(joining)
      and (old db).complaints.row(seen_main.value.number) is some(was) {
    db.complaints.row(seen_main.value.number) is some(now)
      and now == Complaint { ..was, appearances: now.appearances, deadlines: now.deadlines }
      and now.has_started_only_new(was, db.no_paper_days, days.date_at(tx.now))
      and now.keeps_deadline_rules(was, db.no_paper_days, days.date_at(tx.now))
      and every it: Appearance {
        now.appearances.has(it) == (was.appearances.has(it) or joining.appearances.has(it))
      }
  }

  // Both files say so in their history, and no other complaint changes.
  claim db.only_adds_lines(old db, tx.user_id)
  claim if succeeds {
    every number: Int {
      if number == seen_duplicate.value.number or number == seen_main.value.number {
        db.history.count_under(number) > (old db).history.count_under(number)
      } else {
        db.complaints.row(number) == (old db).complaints.row(number)
      }
    }
  }

  (duplicate_number, main_number) = (seen_duplicate.value.number, seen_main.value.number)
  if duplicate_number == main_number {
    fail calls.invalid("A complaint can't be joined to itself.")
  }

  var duplicate = rulings.complaint_as_seen(db, tx, seen_duplicate)
  var main = rulings.complaint_as_seen(db, tx, seen_main)

  // Otherwise an approved correction would stop being owed, and could then be turned down.
  if main.wordings.is_empty() and not duplicate.wordings.is_empty() {
    fail calls.invalid(
      "Only #{duplicate_number} has an approved wording, so open #{main_number} and join it to this one."
    )
  }

  if replacement(duplicate, main) is some(needed) and confirmed != needed {
    fail calls.invalid(
      "The wordings have changed since you were shown them. Try again, and compare them."
    )
  }

  today = days.date_at(tx.now)
  main.add_appearances(duplicate.appearances, db.no_paper_days, today)
  duplicate.stop_deadlines(today)
  duplicate.handling = :joined(main_number)
  db.save(tx, main_number, main, :took_in(duplicate_number))
  db.save(tx, duplicate_number, duplicate, :joined_to(main_number))
}

// The main complaint keeps the appearances that it gained, since the editor may have checked them.
export mutation separate(_: Staff, edit db: State, edit tx: Tx, number: Int, main_number: Int) {
  spec saved = (old db).complaints.row(number)
  claim if access.by_editor(tx) { succeeds == (saved?.handling == :joined(main_number)) }
  claim if succeeds and saved is some(was) {
    db.complaints.row(number) is some(now)
      and (every error in now.appearances {
        now.has_fresh_deadline(error, db.no_paper_days, days.date_at(tx.now))
      })
      and now.keeps_deadline_rules(was, db.no_paper_days, days.date_at(tx.now))
      and db.has_saved(old db, number, Complaint {
        ..was,
        handling: :active,
        deadlines: now.deadlines,
      })
  }

  var duplicate = access.complaint(db, access.actor(db, tx), number)
  if duplicate.handling != :joined(main_number) {
    fail calls.invalid("Complaint #{number} is no longer joined to #{main_number}.")
  }

  duplicate.handling = :active
  duplicate.restart_deadlines(db.no_paper_days, days.date_at(tx.now))
  db.save(tx, number, duplicate, :separated(number, main_number))
  db.log(tx, main_number, :separated(number, main_number))
}
