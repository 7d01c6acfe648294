// When each appearance's correction is due. Nothing has to run when a deadline ends. One that's
// replaced or let off before then is removed, and one that has ended is kept for good.
part of complaint

// The appearance is due in the paper of `day`, in the words of wording `version`.
pub data Deadline { appearance: Appearance, day: Date, version: Int }

pub fn Deadline.has_ended(self, today: Date) -> Bool { @day < today }

pub fn Complaint.ended_deadlines(self, today: Date) -> List<Deadline> {
  @deadlines.filter(it => it.has_ended(today))
}

// Each is late enough for a paper that comes after both its error and its wording's approval.
pub fn Complaint.has_fair_deadlines(self) -> Bool {
  @deadlines.all(it => {
    1 <= it.version <= @wordings.size and @wordings[it.version - 1].approved_on < it.day and it.appearance.date < it.day
  })
}

// A listed appearance's deadline is the last that it was given.
pub fn Complaint.deadline_of(self, error: Appearance) -> Date? {
  @deadlines.last_where(it => it.appearance == error)?.day
}

// The earliest among the appearances that the edition hasn't put right.
pub fn Complaint.edition_deadline(self, edition_id: Str) -> Date? {
  if not @is_due() { return none }
  @unanswered_in(edition_id).filter_map(error => @deadline_of(error)).min()
}

pub fn Complaint.due(self, edition_id: Str, today: Date) -> Due? {
  Due(try @edition_deadline(edition_id), today)
}

// Gives each of these appearances the days that the current wording allows, if it allows any.
fn Complaint.start_deadlines(edit self, errors: [Appearance], today: Date) {
  wording = @wordings.last() else return
  allowed = wording.days_allowed else return

  // Neither the approval nor an error is after today, unless the server's clock has been set back.
  started = errors.map(error => Deadline {
    appearance: error,
    day: max(today, max(wording.approved_on, error.date)).plus_days(allowed)
      else panic("nothing is approved in the calendar's last days"),
    version: @wordings.size,
  })

  @deadlines.extend(started)
}

pub fn Complaint.stop_deadlines(edit self, today: Date) {
  @deadlines.retain(it => it.has_ended(today))
}

pub fn Complaint.stop_deadline_of(edit self, error: Appearance, today: Date) {
  @deadlines.retain(it => it.has_ended(today) or it.appearance != error)
}

pub fn Complaint.restart_deadlines(edit self, today: Date) {
  @stop_deadlines(today)
  @start_deadlines(copy @appearances, today)
}

fn Deadline.is_extended_by(self, edition_id: Str, until: Date, today: Date) -> Bool {
  @appearance.edition_id == edition_id and not @has_ended(today) and @day < until
}

// Whether any deadline would move.
pub fn Complaint.can_extend(self, edition_id: Str, until: Date, today: Date) -> Bool {
  @deadlines.any(it => it.is_extended_by(edition_id, until, today))
}

pub fn Complaint.extend(edit self, edition_id: Str, until: Date, today: Date) {
  for edit deadline in @deadlines {
    if deadline.is_extended_by(edition_id, until, today) { deadline.day = until }
  }
}

// For each edition and day of this month on which deadlines ended, whether all of those were met.
pub fn Complaint.results(self, month: YearMonth, today: Date) -> Map<(Text, Date), Bool> {
  var results = Map<(Text, Date), Bool>()
  for deadline in @deadlines {
    if not deadline.has_ended(today) or deadline.day.year_month() != month { continue }
    key = (copy deadline.appearance.edition_id, deadline.day)
    results[key] = (results.get(key) else true) and @has_met(deadline)
  }

  results
}

fn Complaint.has_met(self, deadline: Deadline) -> Bool {
  @printings.any(printing => {
    printing.follows(deadline.appearance)
      and printing.date <= deadline.day
      and printing.is_prominent_for(deadline.appearance)
      and @has_words_of(printing, deadline.version)
  })
}
