// What entering or removing a day with no paper does to the deadlines that are set already.
part of complaint

// It's `off` a day that has been entered, or `back` to one that has been removed.
pub type Shift = off(date: Date, next_paper: Date) | back(date: Date)

fn Deadline.shifted(self, shift: Shift) -> Deadline {
  match shift {
    :off(date, next_paper) if @day == date => @moved_to(next_paper)
    :back(date) if @set_for() <= date < @day => @moved_to(date)
    else => self
  }
}

// It's as `was`, apart from the deadlines that move now that `date` has been entered or removed.
pub spec fn Complaint.has_shifted(
  self,
  was: Complaint,
  date: Date,
  no_paper: NoPaperDays,
  today: Date,
) -> Bool {
  self == Complaint { ..was, deadlines: @deadlines }
    and @ended_deadlines(today) == was.ended_deadlines(today)
    and (if was.has_fair_deadlines() { @has_fair_deadlines() })
    and @deadlines.size == was.deadlines.size
    and every i, it in was.deadlines { @deadlines[i].has_shifted(it, date, no_paper, today) }
}

spec fn Deadline.has_shifted(
  self,
  was: Deadline,
  date: Date,
  no_paper: NoPaperDays,
  today: Date,
) -> Bool {
  moves = if no_paper.row(date) is none { was.set_for() <= date < was.day } else { was.day == date }
  if date < today or not moves { return self == was }
  @appearance == was.appearance
    and @version == was.version
    and @set_for() == was.set_for()
    and calendar.is_next_paper(no_paper, date, @day)
}

pub spec fn Shift.date(self) -> Date {
  match self {
    :off(date, _) | :back(date) => date
  }
}

// `no_paper` is as it stands once the day has been entered or removed.
pub spec fn Shift.suits(self, no_paper: NoPaperDays) -> Bool {
  match self {
    :off(date, next_paper) =>
      no_paper.row(date) is not none and calendar.is_next_paper(no_paper, date, next_paper)
    :back(date) => no_paper.row(date) is none
  }
}

pub fn Complaint.shifted(self, shift: Shift) -> Complaint {
  Complaint { ..self, deadlines: @deadlines.map(it => it.shifted(shift)) }
}

pub proof fn shift_moves_its_own(was: Complaint, shift: Shift, no_paper: NoPaperDays, today: Date) {
  require shift.suits(no_paper) and today <= shift.date()
  claim if was.shifted(shift) returns now { now.has_shifted(was, shift.date(), no_paper, today) }

  shifting_spares_the_ended(was.deadlines, shift, no_paper, today)
}

proof fn shifting_spares_the_ended(
  deadlines: [Deadline],
  shift: Shift,
  no_paper: NoPaperDays,
  today: Date,
) {
  require shift.suits(no_paper) and today <= shift.date()
  claim deadlines.map(it => it.shifted(shift)).filter(it => it.has_ended(today))
    == deadlines.filter(it => it.has_ended(today))

  if deadlines.size > 0 {
    shifting_spares_the_ended(deadlines[..deadlines.size - 1], shift, no_paper, today)
  }
}

// rules.stet has it proved that no change stops a complaint's deadlines from fitting. Those of an
// earlier release fit, and time doesn't stop them either.
pub proof fn deadlines_go_on_fitting(
  complaint: Complaint,
  no_paper: NoPaperDays,
  today: Date,
  later: Date,
) {
  claim if (every day: Date { no_paper.row(day) is none })
      and complaint.deadlines.all(it => it.moved_from is none) {
    complaint.deadlines_fit(no_paper, today)
  }

  claim if complaint.deadlines_fit(no_paper, today) and today <= later {
    complaint.deadlines_fit(no_paper, later)
  }
}

// An edition that's overdue is shown with how late it is, and not with a day.
pub proof fn nobody_is_due_without_a_paper(
  complaint: Complaint,
  edition_id: Str,
  no_paper: NoPaperDays,
  today: Date,
) {
  require complaint.deadlines_fit(no_paper, today)
  claim if complaint.due(edition_id, today) is some(due) and not due.is_overdue() {
    no_paper.row(due.day) is none
  }
}
