// A complaint in brief, as it's shown in a list.
import fields
import time { Date }
import ./complaint { Stage, Standing }
import ./state { State }

pub data Debtor { key name: Text, standing: Standing, deadline: Date? }

// `debtors` are the editions that have been asked to print the correction and still owe it.
pub data Summary {
  key number: Int,
  headline: Text,
  source: Text,
  received_on: Date,
  stage: Stage,
  edition_count: Int,
  debtors: List<Debtor>,

  // For a duplicate, the number and the stage of the complaint that it's being dealt with as.
  main: (Int, Stage)?,
}

pub Summary is fields.Fields

// It has the complaint's stage and outcome, and the name, standing and deadline of exactly the
// editions that owe.
pub spec fn Summary.is_true_of(self, db: State) -> Bool {
  db.complaints.row(@number) is some(complaint)
    and @stage == complaint.stage()
    and match @main {
      some((main, stage)) => db.shares_fate(@number, main, stage)
      none => @stage is not :joined
    }
    and is_permutation(@debtors, complaint.debtors().map(id => Debtor {
      name: db.editions.row(id)?.name else "",
      standing: complaint.standing(id),
      deadline: complaint.edition_deadline(id),
    }))
}

pub fn summary(db: State, number: Int) -> Summary {
  claim result.number == number and result.is_true_of(db)

  complaint = db.complaint(number)
  main = db.main_of(number)
  debtors = complaint.debtors().map(id => Debtor {
    name: db.edition(id).name,
    standing: complaint.standing(id),
    deadline: complaint.edition_deadline(id),
  })

  Summary {
    number,
    headline: complaint.report.headline,
    source: db.source_name(complaint.report),
    received_on: complaint.report.received_on,
    stage: complaint.stage(),
    edition_count: complaint.editions().size,
    debtors: debtors.sorted_by(debtor => debtor.name[..]),
    main: if main == number { none } else { (main, db.complaint(main).stage()) },
  }
}
