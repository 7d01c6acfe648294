// An editor gives one edition longer to print a correction.
import calls
import time { Date }
import server/backend { Staff, Tx }
import ../share/days
import ./access
import ./complaint { Complaint, Passage }
import ./state { State }

const most_days_ahead = 30

export mutation extend(
  _: Staff,
  edit db: State,
  edit tx: Tx,
  number: Int,
  edition_id: Text,
  until: Date,
  reason: Passage,
) {
  spec saved = (old db).active(number)
  spec day_now = days.date_at((old tx).now)
  claim if access.by_editor(tx) {
    succeeds
      == (saved is some(was)
        and until.day_number() <= day_now.day_number() + 30
        and any it in was.deadlines {
          it.appearance.edition_id == edition_id and day_now <= it.day < until
        })
  }

  claim if succeeds and saved is some(was) {
    db.complaints.row(number) is some(now)
      and now.has_extended(was, edition_id, until, db.no_paper_days, day_now)
      and now.keeps_deadline_rules(was, db.no_paper_days, day_now)
      and db.has_saved(old db, number, Complaint { ..was, deadlines: now.deadlines })
      and db.history.row((number, (old db).history.count_under(number)))?.deed
        == :extended(edition_id, until, reason)
  }

  claim db.only_adds_lines(old db, tx.user_id)

  var complaint = access.active_complaint(db, access.actor(db, tx), number)
  today = days.date_at(tx.now)
  if time.days_between(today, until) > most_days_ahead {
    fail calls.invalid(
      "Choose a day that's at most {most_days_ahead} days from today.",
      field: "until",
    )
  }

  if not complaint.can_extend(edition_id, until, today) {
    fail calls.invalid(
      "No deadline would move. Only one that's before that day, and hasn't ended, can be extended.",
      field: "until",
    )
  }

  complaint.extend(edition_id, until, db.no_paper_days, today)
  db.save(tx, number, complaint, :extended(edition_id, until, reason))
}

// Whether there's any day that this edition's deadlines could be extended to.
pub fn is_possible(complaint: Complaint, edition_id: Str, today: Date) -> Bool {
  today.plus_days(most_days_ahead) is some(last_day)
    and complaint.can_extend(edition_id, last_day, today)
}
