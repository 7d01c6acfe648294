// When each appearance's correction is due. Nothing has to run when a deadline ends. One that's
// replaced or let off before then is removed, and one that has ended is kept for good.
part of complaint

// The appearance is due in the paper of `day`, in the words of wording `version`. `moved_from` is
// the day that it was set for, if that had no paper.
pub data Deadline { appearance: Appearance, day: Date, version: Int, moved_from: Date? = none }

fn Deadline.new(
  appearance: Appearance,
  set_for: Date,
  version: Int,
  no_paper: NoPaperDays,
) -> Deadline {
  Deadline { appearance, day: set_for, version }.moved_to(calendar.next_paper(no_paper, set_for))
}

pub fn Deadline.set_for(self) -> Date { @moved_from else @day }

fn Deadline.moved_to(self, day: Date) -> Deadline {
  Deadline { ..self, day, moved_from: if day == @set_for() { none } else { @set_for() } }
}

// It was set for `start`, and is due in the first paper from then on.
spec fn Deadline.is_set_for(self, start: Date, no_paper: NoPaperDays) -> Bool {
  @set_for() == start and calendar.is_next_paper(no_paper, start, @day)
}

pub fn Deadline.has_ended(self, today: Date) -> Bool { @day < today }

pub fn Complaint.ended_deadlines(self, today: Date) -> List<Deadline> {
  @deadlines.filter(it => it.has_ended(today))
}

// Dropping deadlines that are still running, or moving them, leaves the ended ones as they were.
proof fn spares_the_ended(
  deadlines: [Deadline],
  today: Date,
  stays: fn(Deadline) -> Bool,
  moved: fn(Deadline) -> Deadline,
) {
  require every it in deadlines {
    if it.has_ended(today) { stays(it) and moved(it) == it } else { not moved(it).has_ended(today) }
  }

  spec ended = deadlines.filter(it => it.has_ended(today))
  claim deadlines.filter(stays).filter(it => it.has_ended(today)) == ended
  claim deadlines.map(moved).filter(it => it.has_ended(today)) == ended

  if deadlines.size > 0 {
    spares_the_ended(deadlines[..deadlines.size - 1], today, stays, moved)
  }
}

// Each is late enough for a paper that comes after both its error and its wording's approval.
pub fn Complaint.has_fair_deadlines(self) -> Bool {
  @deadlines.all(it => {
    1 <= it.version <= @wordings.size
      and @wordings[it.version - 1].approved_on < it.set_for()
      and it.appearance.date < it.set_for()
      and it.set_for() <= it.day
  })
}

// No deadline is left to end for an earlier wording, an appearance that's off the list, or a
// duplicate.
pub spec fn Complaint.has_no_stray_deadline(self, today: Date) -> Bool {
  every it in @deadlines {
    it.day < today
      or (@has_wording_in_force()
        and it.version == @wordings.size
        and @appearances.has(it.appearance))
  }
}

// Unless it has ended, it's due in the first paper from the day that it was set for. A day that's
// over doesn't count, even if it has since been given its paper back.
spec fn Deadline.fits(self, no_paper: NoPaperDays, today: Date) -> Bool {
  @day < today or calendar.is_next_paper(no_paper, max(@set_for(), today), @day)
}

pub spec fn Complaint.deadlines_fit(self, no_paper: NoPaperDays, today: Date) -> Bool {
  every it in @deadlines { it.fits(no_paper, today) }
}

// What any change to its deadlines has to keep true, while the days with no paper stay the same.
// Only those that have ended have to stay, so a change also claims what becomes of the rest.
pub spec fn Complaint.keeps_deadline_rules(
  self,
  was: Complaint,
  no_paper: NoPaperDays,
  today: Date,
) -> Bool {
  @ended_deadlines(today) == was.ended_deadlines(today)
    and (if was.has_fair_deadlines() { @has_fair_deadlines() })
    and (if was.deadlines_fit(no_paper, today) { @deadlines_fit(no_paper, today) })
    and if was.has_no_stray_deadline(today) { @has_no_stray_deadline(today) }
}

// The appearance's deadline is set as many days from today as the current wording allows.
pub spec fn Complaint.has_fresh_deadline(
  self,
  error: Appearance,
  no_paper: NoPaperDays,
  today: Date,
) -> Bool {
  if @wordings.last() is some(wording) and wording.days_allowed is some(allowed) {
    @deadlines.last_where(it => it.appearance == error) is some(deadline)
      and if wording.approved_on <= today and error.date <= today {
        today.plus_days(allowed) is some(day) and deadline.is_set_for(day, no_paper)
      }
  }
}

// Each appearance that `was` listed too has kept its deadline, and the others have fresh ones.
pub spec fn Complaint.has_started_only_new(
  self,
  was: Complaint,
  no_paper: NoPaperDays,
  today: Date,
) -> Bool {
  every error in @appearances {
    if was.appearances.has(error) {
      @deadline_of(error) == was.deadline_of(error)
    } else {
      @has_fresh_deadline(error, no_paper, today)
    }
  }
}

// A listed appearance's deadline is the last that it was given.
pub fn Complaint.deadline_of(self, error: Appearance) -> Date? {
  @deadlines.last_where(it => it.appearance == error)?.day
}

// The edition owes a correction for an appearance whose deadline is this day, or an earlier one.
spec fn Complaint.owes_by(self, edition_id: Str, last_day: Date) -> Bool {
  @is_owed_by(edition_id) and any error in @appearances {
    error.edition_id == edition_id
      and not @has_carried(error)
      and @deadline_of(error) is some(day)
      and day <= last_day
  }
}

// The earliest among the appearances that the edition hasn't put right.
pub fn Complaint.edition_deadline(self, edition_id: Str) -> Date? {
  claim every day: Date {
    (result is some(earliest) and earliest <= day) == @owes_by(edition_id, day)
  }

  if not @has_wording_in_force() { return none }
  @unanswered_in(edition_id).filter_map(error => @deadline_of(error)).min()
}

pub fn Complaint.due(self, edition_id: Str, today: Date) -> Due? {
  // It's overdue exactly when it owes a correction for an appearance whose deadline has ended.
  claim (result is some(due) and due.is_overdue())
    == (@is_owed_by(edition_id) and any error in @appearances {
      error.edition_id == edition_id
        and not @has_carried(error)
        and @deadline_of(error) is some(day)
        and day < today
    })

  claim result?.day == @edition_deadline(edition_id)
  claim if result is some(due) and due.is_overdue() { due.day.plus_days(due.days_overdue) == today }

  Due(try @edition_deadline(edition_id), today)
}

// Gives each of these appearances the days that the current wording allows, if it allows any.
fn Complaint.start_deadlines(edit self, errors: [Appearance], no_paper: NoPaperDays, today: Date) {
  claim identical(self, Complaint { ..old self, deadlines: @deadlines })
  claim @ended_deadlines(today) == (old self).ended_deadlines(today)
  claim if (old self).has_fair_deadlines() { @has_fair_deadlines() }
  claim every it in @deadlines {
    (old @deadlines).has(it)
      or (errors.has(it.appearance)
        and 0 < it.version == @wordings.size
        and it.fits(no_paper, today))
  }

  claim every error in errors { @has_fresh_deadline(error, no_paper, today) }
  claim every error: Appearance {
    errors.has(error) or @deadline_of(error) == (old self).deadline_of(error)
  }

  wording = @wordings.last() else return
  allowed = wording.days_allowed else return

  // Neither the approval nor an error is after today, unless the server's clock has been set back.
  started = errors.map(error => {
    day = max(today, max(wording.approved_on, error.date)).plus_days(allowed)
      else panic("nothing is approved in the calendar's last days")
    Deadline(error, day, @wordings.size, no_paper)
  })

  @deadlines.extend(started)
}

pub fn Complaint.stop_deadlines(edit self, today: Date) {
  @deadlines.retain(it => it.has_ended(today))
}

pub fn Complaint.stop_deadline_of(edit self, error: Appearance, today: Date) {
  claim identical(self, Complaint { ..old self, deadlines: @deadlines })
  claim @ended_deadlines(today) == (old self).ended_deadlines(today) by {
    spares_the_ended(
      old @deadlines,
      today,
      stays: it => it.has_ended(today) or it.appearance != error,
      moved: it => it,
    )
  }

  claim every it in @deadlines {
    (old @deadlines).has(it) and (it.day < today or it.appearance != error)
  }

  claim every other: Appearance {
    other == error or @deadline_of(other) == (old self).deadline_of(other)
  }

  @deadlines.retain(it => it.has_ended(today) or it.appearance != error)
}

pub fn Complaint.restart_deadlines(edit self, no_paper: NoPaperDays, today: Date) {
  claim identical(self, Complaint { ..old self, deadlines: @deadlines })
  claim every error in @appearances { @has_fresh_deadline(error, no_paper, today) }
  claim @ended_deadlines(today) == (old self).ended_deadlines(today)
  claim if (old self).has_fair_deadlines() { @has_fair_deadlines() }
  claim @deadlines_fit(no_paper, today)
  claim if @handling is :active { @has_no_stray_deadline(today) }

  @stop_deadlines(today)
  @start_deadlines(copy @appearances, no_paper, today)
}

// Of the deadlines that `was` had, just this edition's from today until that day are now set for
// it.
pub spec fn Complaint.has_extended(
  self,
  was: Complaint,
  edition_id: Str,
  until: Date,
  no_paper: NoPaperDays,
  today: Date,
) -> Bool {
  @deadlines.size == was.deadlines.size and every i, it in was.deadlines {
    if it.appearance.edition_id == edition_id and today <= it.day < until {
      @deadlines[i].appearance == it.appearance
        and @deadlines[i].version == it.version
        and @deadlines[i].is_set_for(until, no_paper)
    } else {
      @deadlines[i] == it
    }
  }
}

fn Deadline.is_extended_by(self, edition_id: Str, until: Date, today: Date) -> Bool {
  @appearance.edition_id == edition_id and not @has_ended(today) and @day < until
}

// `next_paper` is the first from `until` on.
fn Deadline.extended(
  self,
  edition_id: Str,
  until: Date,
  next_paper: Date,
  today: Date,
) -> Deadline {
  if not @is_extended_by(edition_id, until, today) { return self }
  Deadline { ..self, day: until, moved_from: none }.moved_to(next_paper)
}

// Whether any deadline would move.
pub fn Complaint.can_extend(self, edition_id: Str, until: Date, today: Date) -> Bool {
  @deadlines.any(it => it.is_extended_by(edition_id, until, today))
}

pub fn Complaint.extend(
  edit self,
  edition_id: Str,
  until: Date,
  no_paper: NoPaperDays,
  today: Date,
) {
  claim identical(self, Complaint { ..old self, deadlines: @deadlines })
  claim @keeps_deadline_rules(old self, no_paper, today)
  claim @has_extended(old self, edition_id, until, no_paper, today)

  next_paper = calendar.next_paper(no_paper, until)
  @deadlines = @deadlines.map(it => it.extended(edition_id, until, next_paper, today))
  proof spares_the_ended(
    old @deadlines,
    today,
    stays: _ => true,
    moved: it => it.extended(edition_id, until, next_paper, today),
  )
}
