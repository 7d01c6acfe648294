// Taking a reader's complaint, and what any bureau may add to it later.
import calls { Edit }
import time { Date }
import server/backend { Tx, User }
import server/private_rows { Private }
import ../share/days
import ./access
import ./complaint { Appearance, Complaint, Headline, Passage, Reader, ReaderDetail, Report }
import ./state { State }

pub data ReaderDetails { name: ReaderDetail, contact: ReaderDetail }
pub data Details { headline: Headline, problem: Passage, reader: ReaderDetails }

pub fn ReaderDetails.new(reader: Reader) -> ReaderDetails {
  ReaderDetails { name: reader.name, contact: reader.contact }
}

fn ReaderDetails.saved_for(self, report: Report) -> Private<Reader> {
  Private(report.bureau_id else "", Reader { name: @name, contact: @contact })
}

pub data EditionChoice { key id: Text, name: Text, bureau: Text, is_mine: Bool }

// Every edition, by bureau and then by name.
export query editions(user: User, db: State) -> List<EditionChoice> {
  viewer = access.viewer(db, user)
  choices = db.editions.all_by(it => it.name).map(row => EditionChoice {
    id: row.key(),
    name: row.value().name,
    bureau: db.bureau_name(row.value().bureau_id),
    is_mine: viewer.runs(row.value()),
  })

  choices.sorted_by(choice => choice.bureau[..])
}

// Returns the new complaint's number. `seen` is where the reader saw the story. An editor's entry
// is the standards desk's, unless they say that the bureau where they're posted took it.
export mutation pass_on(
  edit db: State,
  edit tx: Tx,
  details: Details,
  seen: Appearance,
  is_for_bureau: Bool = false,
) -> Int {
  spec is_for_desk = access.by_editor(old tx) and not is_for_bureau
  claim succeeds == (access.is_on_staff(old db, tx) and has_come_out(old db, seen, tx))
  claim if succeeds {
    (old db).complaints.row(result) is none and db.has_saved(old db, result, Complaint {
      report: Report {
        headline: details.headline,
        problem: details.problem,
        bureau_id: if is_for_desk { none } else { db.postings.row(tx.user_id) },
        received_on: days.date_at(tx.now),
      },
      appearances: [seen],
    })
  }

  // No bureau can open a reader's details unless it was that bureau that the reader went to.
  claim if succeeds and db.readers.row(result) is some(reader) and reader.owner != "" {
    db.postings.row(tx.user_id) == reader.owner and (is_for_bureau or not access.by_editor(tx))
  }

  bureau_id = access.actor(db, tx).taker(is_for_bureau)
  today = days.date_at(tx.now)
  check_appearance(db, seen, today)

  Details { headline, problem, reader } = details
  report = Report { headline, problem, bureau_id, received_on: today }
  number = db.complaints.size() + 1
  db.complaints.insert(number, Complaint { report, appearances: [seen] })
  db.readers.insert(number, reader.saved_for(report))
  db.log(tx, number, :passed_on(seen))
  number
}

// The history keeps the earlier words, since a bureau may be amending a complaint about itself.
export mutation amend(edit db: State, edit tx: Tx, number: Int, change: Edit<Details>) -> Details {
  // Outside the reader's private row, it saves only the headline and text, and what they were.
  spec line = (number, (old db).history.count_under(number))
  claim if succeeds and (old db).complaints.row(number) is some(was) {
    db.has_saved(old db, number, Complaint {
      ..was,
      report: Report { ..was.report, headline: result.headline, problem: result.problem },
    })
      and (identical(db, old db) or db.history.row(line)?.deed == :amended(was.report))
      and db.history.differs_only_at((old db).history, line)
      and db.readers.differs_only_at((old db).readers, number)
  }

  claim identical(db, State {
    ..old db,
    complaints: db.complaints,
    readers: db.readers,
    history: db.history,
  })

  viewer = access.actor(db, tx)
  var complaint = access.complaint_to_amend(db, viewer, number)
  earlier = copy complaint.report
  stored = db.stored_reader(number)
  reader = access.reader(viewer, stored) else panic("whoever may amend it may see its reader")
  saved = Details {
    headline: earlier.headline,
    problem: earlier.problem,
    reader: ReaderDetails(reader),
  }

  details = change.over(saved)
  if details == saved { return details }

  complaint.report = Report { ..earlier, headline: details.headline, problem: details.problem }
  db.readers.put(number, details.reader.saved_for(earlier))
  db.save(tx, number, complaint, :amended(earlier))
  details
}

// A note goes in the history, where every bureau can read it.
export mutation add_note(edit db: State, edit tx: Tx, number: Int, note: Passage) {
  claim succeeds == (access.is_on_staff(old db, tx) and db.complaints.row(number) is not none)
  claim if succeeds {
    db.history.row((number, (old db).history.count_under(number)))?.deed == :noted(note)
  }

  _ = access.complaint(db, access.actor(db, tx), number)
  db.log(tx, number, :noted(note))
}

pub spec fn has_come_out(db: State, appearance: Appearance, tx: Tx) -> Bool {
  db.editions.row(appearance.edition_id) is not none and appearance.date <= days.date_at(tx.now)
}

pub fn check_appearance(db: State, appearance: Appearance, today: Date) {
  _ = access.edition(db, appearance.edition_id)
  if appearance.date > today {
    fail calls.invalid("That day's paper hasn't come out yet.", field: "date")
  }
}
