// What entering or removing a day with no paper does to the deadlines that are set already.
part of complaint

// It's `off` a day that has been entered, or `back` to one that has been removed.
pub type Shift = off(date: Date, next_paper: Date) | back(date: Date)

fn Deadline.shifted(self, shift: Shift) -> Deadline {
  match shift {
    :off(date, next_paper) if @day == date => @moved_to(next_paper)
    :back(date) if @set_for() <= date < @day => @moved_to(date)
    else => self
  }
}

// It's as `was`, apart from the deadlines that move now that `date` has been entered or removed.
pub spec fn Complaint.has_shifted(
  self,
  was: Complaint,
  date: Date,
  no_paper: NoPaperDays,
  today: Date,
) -> Bool {
  self == Complaint { ..was, deadlines: @deadlines }
    and @ended_deadlines(today) == was.ended_deadlines(today)
    and (if was.has_fair_deadlines() { @has_fair_deadlines() })
    and @deadlines.size == was.deadlines.size
    and every i, it in was.deadlines {
      if it.has_to_move(date, no_paper, today) {
        @deadlines[i].appearance == it.appearance
          and @deadlines[i].version == it.version
          and @deadlines[i].set_for() == it.set_for()
          and calendar.is_next_paper(no_paper, date, @deadlines[i].day)
      } else {
        @deadlines[i] == it
      }
    }
}

// It's on a day that has been entered, or was moved off or past one that has been removed.
spec fn Deadline.has_to_move(self, date: Date, no_paper: NoPaperDays, today: Date) -> Bool {
  today <= date
    and if no_paper.row(date) is none { @set_for() <= date < @day } else { @day == date }
}

pub spec fn Shift.date(self) -> Date {
  match self {
    :off(date, _) | :back(date) => date
  }
}

// `no_paper` is as it stands once the day has been entered or removed.
pub spec fn Shift.suits(self, no_paper: NoPaperDays) -> Bool {
  match self {
    :off(date, next_paper) =>
      no_paper.row(date) is not none and calendar.is_next_paper(no_paper, date, next_paper)
    :back(date) => no_paper.row(date) is none
  }
}

pub fn Complaint.shifted(self, shift: Shift) -> Complaint {
  Complaint { ..self, deadlines: @deadlines.map(it => it.shifted(shift)) }
}

pub proof fn shift_moves_its_own(was: Complaint, shift: Shift, no_paper: NoPaperDays, today: Date) {
  require shift.suits(no_paper) and today <= shift.date()
  claim if was.shifted(shift) returns now { now.has_shifted(was, shift.date(), no_paper, today) }

  spares_the_ended(was.deadlines, today, stays: _ => true, moved: it => it.shifted(shift))
}

// rules.stet has it proved that no change stops a complaint's deadlines from fitting. Those of an
// earlier release fit, and time doesn't stop them either.
pub proof fn deadlines_go_on_fitting(
  complaint: Complaint,
  no_paper: NoPaperDays,
  today: Date,
  later: Date,
) {
  claim if (every day: Date { no_paper.row(day) is none })
      and complaint.deadlines.all(it => it.moved_from is none) {
    complaint.deadlines_fit(no_paper, today)
  }

  claim if complaint.deadlines_fit(no_paper, today) and today <= later {
    complaint.deadlines_fit(no_paper, later)
  }
}

// An edition that's overdue is shown with how late it is, and not with a day.
pub proof fn nobody_is_due_without_a_paper(
  complaint: Complaint,
  edition_id: Str,
  no_paper: NoPaperDays,
  today: Date,
) {
  require complaint.deadlines_fit(no_paper, today)
  claim if complaint.due(edition_id, today) is some(due) and not due.is_overdue() {
    no_paper.row(due.day) is none
  }
}
