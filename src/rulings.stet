// An editor rules on a complaint by approving a correction's wording, or by turning it down.
import calls { Seen }
import codec
import sha256
import unicode
import server/backend { Staff, Tx }
import ../share/days
import ../share/due { DaysAllowed }
import ./access
import ./complaint { Complaint, Passage, Report, Wording }
import ./state { State }

// What an editor had read when they ruled. If it has changed since, the ruling is refused. It
// leaves out what the bureaus do meanwhile, so that their printings don't keep stopping the editor.
pub data Basis {
  number: Int,
  headline: Text,
  problem: Text,
  version: Int,
  duplicates: List<Joined>,
}

// The page sends a Basis back, so a duplicate's words are only given as a hash. In full, those of a
// few hundred wouldn't fit in a request.
pub data Joined { number: Int, words_hash: Text }

fn Joined.new(db: State, number: Int) -> Joined {
  Report { headline, problem, .. } = db.complaint(number).report
  Joined { number, words_hash: codec.hex(sha256.sha256("{headline.size} {headline}{problem}")) }
}

pub fn basis(db: State, number: Int, complaint: Complaint) -> Basis {
  Basis {
    number,
    headline: complaint.report.headline,
    problem: complaint.report.problem,
    version: complaint.wordings.size,
    duplicates: db.duplicates_of(number).map(it => Joined(db, it)),
  }
}

// None unless the complaint is active, and still as the editor saw it.
pub spec fn as_seen(db: State, seen: Seen<Basis>) -> Complaint? {
  complaint = try db.active(seen.value.number)
  if seen.value == basis(db, seen.value.number, complaint) { complaint } else { none }
}

pub fn complaint_as_seen(db: State, tx: Tx, seen: Seen<Basis>) -> Complaint {
  claim if access.by_editor(tx) { succeeds == (as_seen(db, seen) is not none) }
  claim if succeeds { result == as_seen(db, seen) }

  number = seen.value.number
  complaint = access.active_complaint(db, access.actor(db, tx), number)
  seen.check_unchanged(basis(db, number, complaint))
  complaint
}

export mutation approve(
  _: Staff,
  edit db: State,
  edit tx: Tx,
  seen: Seen<Basis>,
  words: Passage,
  days_allowed: DaysAllowed,
) {
  spec saved = as_seen(old db, seen)
  spec tidied = unicode.nfc(unicode.trim(words))
  claim if access.by_editor(tx) {
    succeeds
      == (saved is some(was)
        and Passage.of(tidied) is not none
        and was.wordings.last()?.text != tidied)
  }

  claim if succeeds and saved is some(was) {
    db.complaints.row(seen.value.number) is some(now)
      and now.wordings.size == was.wordings.size + 1
      and now.wordings.last()?.text == tidied
      and now.wordings.last()?.days_allowed == days_allowed
      and (every error in now.appearances {
        now.has_fresh_deadline(error, db.no_paper_days, days.date_at(tx.now))
      })
      and now.keeps_deadline_rules(was, db.no_paper_days, days.date_at(tx.now))
      and db.has_saved(old db, seen.value.number, Complaint {
        ..was,
        wordings: now.wordings,
        deadlines: now.deadlines,
      })
  }

  claim db.only_adds_lines(old db, tx.user_id)

  var complaint = complaint_as_seen(db, tx, seen)
  text = tidy(words)
  if complaint.wordings.last()?.text == text {
    fail calls.invalid("That's the approved wording already.", field: "words")
  }

  today = days.date_at(tx.now)
  complaint.wordings.push(Wording {
    text,
    approved_by: tx.user_id,
    approved_on: today,
    days_allowed,
  })

  complaint.restart_deadlines(db.no_paper_days, today)
  db.save(tx, seen.value.number, complaint, :approved(complaint.wordings.size))
}

// A difference that nobody can see mustn't make every edition print again. Hindi keyboards differ
// in whether a letter such as ड़ is one character or two.
fn tidy(words: Passage) -> Passage {
  Passage.of(unicode.nfc(unicode.trim(words)))
    else fail calls.invalid("Write up to 2,000 characters here.", field: "words")
}

export mutation dismiss(_: Staff, edit db: State, edit tx: Tx, seen: Seen<Basis>, reason: Passage) {
  spec saved = as_seen(old db, seen)
  claim if access.by_editor(tx) { succeeds == (saved is some(was) and was.wordings.is_empty()) }
  claim if succeeds and saved is some(was) {
    db.has_saved(old db, seen.value.number, Complaint { ..was, handling: :dismissed(reason) })
  }

  var complaint = complaint_as_seen(db, tx, seen)
  if not complaint.wordings.is_empty() {
    fail calls.invalid("A correction has been approved, so this stays open until it's printed.")
  }

  complaint.handling = :dismissed(reason)
  db.save(tx, seen.value.number, complaint, :dismissed(reason))
}

export mutation reopen(_: Staff, edit db: State, edit tx: Tx, number: Int) {
  spec saved = (old db).complaints.row(number)
  claim if access.by_editor(tx) { succeeds == (saved?.handling is some(:dismissed(_))) }
  claim if succeeds and saved is some(was) {
    db.has_saved(old db, number, Complaint { ..was, handling: :active })
  }

  var complaint = access.complaint(db, access.actor(db, tx), number)
  if complaint.handling is not :dismissed(_) {
    fail calls.invalid("Only a complaint that wasn't upheld can be reopened.")
  }

  complaint.handling = :active
  db.save(tx, number, complaint, :reopened)
}
