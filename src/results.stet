// Whether the deadlines that have ended were met. That isn't saved, since a paper that ran in time
// can be recorded, or struck out, long afterwards.
part of complaint

pub spec fn Deadline.is_for(self, edition_id: Str, day: Date) -> Bool {
  @appearance.edition_id == edition_id and @day == day
}

// The owner's rule, written out apart from the code below.
pub spec fn Complaint.was_met(self, deadline: Deadline) -> Bool {
  any printing in @printings {
    comes_after(printing, deadline.appearance)
      and printing.date <= deadline.day
      and (printing.page <= deadline.appearance.page
        or printing.corrections_page == some(printing.page))
      and 1 <= printing.version <= @wordings.size
      and 1 <= deadline.version <= @wordings.size
      and @wordings[printing.version - 1].text == @wordings[deadline.version - 1].text
  }
}

// Whether the edition met all of these deadlines that ended on that day. It's none if none did.
pub spec fn Complaint.result_among(
  self,
  deadlines: [Deadline],
  edition_id: Str,
  day: Date,
  today: Date,
) -> Bool? {
  if day >= today or not any it in deadlines { it.is_for(edition_id, day) } { return none }
  every it in deadlines {
    if it.is_for(edition_id, day) { @was_met(it) }
  }
}

// For each edition and day of this month on which deadlines ended, whether all of those were met.
pub fn Complaint.results(self, month: YearMonth, today: Date) -> Map<(Text, Date), Bool> {
  claim every end: (Text, Date) {
    result.get(end)
      == if end.1.year_month() == month {
        @result_among(@deadlines, end.0, end.1, today)
      } else {
        none
      }
  }

  var results = Map<(Text, Date), Bool>()
  for at, deadline in @deadlines {
    invariant every end: (Text, Date) {
      results.get(end)
        == if end.1.year_month() == month {
          @result_among(@deadlines[..at], end.0, end.1, today)
        } else {
          none
        }
    }

    if not deadline.has_ended(today) or deadline.day.year_month() != month { continue }
    key = (copy deadline.appearance.edition_id, deadline.day)
    results[key] = (results.get(key) else true) and @has_met(deadline)
  }

  results
}

pub fn Complaint.has_missed(self, edition_id: Str, today: Date) -> Bool {
  @deadlines.any(
    it => it.appearance.edition_id == edition_id and it.has_ended(today) and not @has_met(it)
  )
}

fn Complaint.has_met(self, deadline: Deadline) -> Bool {
  claim result == @was_met(deadline)

  @printings.any(printing => {
    printing.follows(deadline.appearance)
      and printing.date <= deadline.day
      and printing.is_prominent_for(deadline.appearance)
      and @has_words_of(printing, deadline.version)
  })
}
