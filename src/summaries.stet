// A complaint in brief, as it's shown in a list.
import fields
import time { Date }
import ../share/due { Due }
import ./complaint { Complaint, Stage, Standing }
import ./state { State }

// It has nothing that depends on the day, since the server runs a query that reads the clock again
// every few seconds, and a search of all the complaints is too long for that.
pub data Summary {
  key number: Int,
  headline: Text,
  source: Text,
  received_on: Date,
  stage: Stage,
  edition_count: Int,

  // How many editions have been asked to print the correction, and still owe it.
  debtor_count: Int,

  // For a duplicate, the number and the stage of the complaint that it's being dealt with as.
  main: (Int, Stage)?,
}

pub Summary is fields.Fields

// It has the complaint's stage, or else its main complaint's, and counts the editions that owe.
pub spec fn Summary.is_true_of(self, db: State) -> Bool {
  db.complaints.row(@number) is some(complaint)
    and @stage == complaint.stage()
    and @debtor_count == complaint.debtors().size
    and match @main {
      some((main, stage)) => db.shares_fate(@number, main, stage)
      none => @stage is not :joined
    }
}

pub fn summary(db: State, number: Int) -> Summary {
  claim result.number == number and result.is_true_of(db)

  complaint = db.complaint(number)
  summarize(db, number, complaint, complaint.debtors().size)
}

fn summarize(db: State, number: Int, complaint: Complaint, debtor_count: Int) -> Summary {
  main = db.main_of(number)
  Summary {
    number,
    headline: complaint.report.headline,
    source: db.source_name(complaint.report),
    received_on: complaint.report.received_on,
    stage: complaint.stage(),
    edition_count: complaint.editions().size,
    debtor_count,
    main: if main == number { none } else { (main, db.complaint(main).stage()) },
  }
}

pub data Debtor { key name: Text, standing: Standing, due: Due? }

// A complaint that's being corrected, with the editions that an editor has to chase.
pub data Chase { summary: Summary, debtors: List<Debtor> }

// It has the name, standing and deadline of exactly the editions that owe.
pub spec fn Chase.is_true_of(self, db: State, today: Date) -> Bool {
  db.complaints.row(@summary.number) is some(complaint)
    and is_permutation(@debtors, complaint.debtors().map(id => Debtor {
      name: db.editions.row(id)?.name else "",
      standing: complaint.standing(id),
      due: complaint.due(id, today),
    }))
}

pub fn chase(db: State, number: Int, today: Date) -> Chase {
  claim result.summary.number == number and result.summary.is_true_of(db)
  claim result.is_true_of(db, today)

  complaint = db.complaint(number)
  debtors = complaint.debtors().map(id => Debtor {
    name: db.edition(id).name,
    standing: complaint.standing(id),
    due: complaint.due(id, today),
  })

  Chase {
    summary: summarize(db, number, complaint, debtors.size),
    debtors: debtors.sorted_by(debtor => debtor.name[..]),
  }
}
