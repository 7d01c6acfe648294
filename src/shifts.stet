// What entering or removing a day with no paper does to the deadlines that are set already.
part of complaint

// It's `off` a day that has been entered, or `back` to one that has been removed.
pub type Shift = off(date: Date, next_paper: Date) | back(date: Date)

fn Deadline.shifted(self, shift: Shift) -> Deadline {
  match shift {
    :off(date, next_paper) if @day == date => @moved_to(next_paper)
    :back(date) if @set_for() <= date < @day => @moved_to(date)
    else => self
  }
}

pub fn Complaint.shifted(self, shift: Shift) -> Complaint {
  Complaint { ..self, deadlines: @deadlines.map(it => it.shifted(shift)) }
}
