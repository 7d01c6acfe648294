// An editor lists where a story ran.
import calls
import time { Date }
import server/backend { Staff, Tx }
import ../share/days
import ../share/pages { Page }
import ./access
import ./complaint { Appearance, Complaint, Passage }
import ./intake
import ./state { State }

// The form has a line for every edition. `page` is none for those that didn't run the story.
pub data EditionPage { edition_id: Text, page: Page? }

export mutation list(
  _: Staff,
  edit db: State,
  edit tx: Tx,
  number: Int,
  date: Date,
  lines: List<EditionPage>,
) {
  spec saved = (old db).active(number)
  spec entered = lines.filter_map(line => {
    some(Appearance { edition_id: line.edition_id, date, page: try line.page })
  })

  claim if access.by_editor(tx) {
    succeeds
      == (saved is some(was)
        and (every it in entered { intake.has_come_out(db, it, tx) })
        and any it in entered { not was.appearances.has(it) })
  }

  claim if succeeds and saved is some(was) {
    db.complaints.row(number) is some(now)
      and db.has_saved(old db, number, Complaint {
        ..was,
        appearances: now.appearances,
        deadlines: now.deadlines,
      })
      and now.has_started_only_new(was, db.no_paper_days, days.date_at(tx.now))
      and now.keeps_deadline_rules(was, db.no_paper_days, days.date_at(tx.now))
      and every it: Appearance {
        now.appearances.has(it) == (was.appearances.has(it) or entered.has(it))
      }
  }

  var complaint = access.active_complaint(db, access.actor(db, tx), number)
  given = lines.filter_map(line => {
    some(Appearance { edition_id: line.edition_id, date, page: try line.page })
  })

  if given.is_empty() {
    fail calls.invalid("Enter the page for at least one edition.")
  }

  today = days.date_at(tx.now)
  for appearance in given { intake.check_appearance(db, appearance, today) }

  listed_before = complaint.appearances.size
  complaint.add_appearances(given, db.no_paper_days, today)
  added = copy complaint.appearances[listed_before..]
  if added.is_empty() { fail calls.invalid("Those are on the list already.") }
  db.save(tx, number, complaint, :listed(added))
}

// This can let an edition off, so the reason goes in the history.
export mutation unlist(
  _: Staff,
  edit db: State,
  edit tx: Tx,
  number: Int,
  appearance: Appearance,
  reason: Passage,
) {
  spec saved = (old db).active(number)
  claim if access.by_editor(tx) {
    succeeds
      == (saved is some(was)
        and was.appearances.has(appearance)
        and was.appearances.any(it => it != appearance))
  }

  claim if succeeds and saved is some(was) {
    db.complaints.row(number) is some(now)
      and now.appearances == was.appearances.filter(it => it != appearance)
      and (every it in now.appearances { now.deadline_of(it) == was.deadline_of(it) })
      and now.keeps_deadline_rules(was, db.no_paper_days, days.date_at(tx.now))
      and db.has_saved(old db, number, Complaint {
        ..was,
        appearances: now.appearances,
        deadlines: now.deadlines,
      })
  }

  var complaint = access.active_complaint(db, access.actor(db, tx), number)
  if not complaint.appearances.has(appearance) {
    fail calls.invalid("Someone has already taken that off the list.")
  }

  others = complaint.appearances.filter(other => other != appearance)
  if others.is_empty() {
    fail calls.invalid("This is the only appearance. List where the story really ran first.")
  }

  complaint.appearances = others
  complaint.stop_deadline_of(appearance, days.date_at(tx.now))
  db.save(tx, number, complaint, :unlisted(appearance, reason))
}
