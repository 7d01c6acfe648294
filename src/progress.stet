// The paper's policy: which printings count, which editions still owe one, and when a complaint is
// resolved.
part of complaint

pub type Stage = awaiting_wording | being_corrected | resolved | not_upheld | joined

// Where one edition stands. It still owes the correction unless it's `corrected`.
pub type Standing = owed | old_wording | buried | corrected

// What became of one printing. It's `too_early` if the only errors still listed came after it.
pub type Verdict = counts | buried | old_wording | too_early

// The brief's rule, written out apart from the code below, which is proved to agree with it.
pub spec fn Complaint.puts_right(self, printing: Printing, error: Appearance) -> Bool {
  comes_after(printing, error)
    and @is_current(printing.version)
    and (printing.page <= error.page or printing.corrections_page == some(printing.page))
}

pub spec fn comes_after(printing: Printing, error: Appearance) -> Bool {
  printing.edition_id == error.edition_id and error.date < printing.date
}

pub spec fn Complaint.is_current(self, version: Int) -> Bool {
  1 <= version <= @wordings.size
    and @wordings[version - 1].text == @wordings[@wordings.size - 1].text
}

pub spec fn Complaint.has_carried(self, error: Appearance) -> Bool {
  any printing in @printings { @puts_right(printing, error) }
}

// The edition has been asked to print the correction, and has an error that it hasn't put right.
pub spec fn Complaint.is_owed_by(self, edition_id: Str) -> Bool {
  @handling is :active
    and @wordings.size > 0
    and any error in @appearances { error.edition_id == edition_id and not @has_carried(error) }
}

pub fn Complaint.stage(self) -> Stage {
  claim (result is :resolved)
    == (@handling is :active and every error in @appearances { @has_carried(error) })

  claim (result is :being_corrected) == any error in @appearances { @is_owed_by(error.edition_id) }
  claim (result is :awaiting_wording) == (@handling is :active and @wordings.size == 0)

  // No reader is told that it's settled when nothing has been printed.
  claim if result is :resolved { @wordings.size > 0 and @printings.size > 0 }

  match @handling {
    :dismissed(_) => :not_upheld
    :joined(_) => :joined
    :active if @wordings.is_empty() => :awaiting_wording
    :active if @appearances.all(error => @is_answered(error)) => :resolved
    :active => :being_corrected
  }
}

pub fn Complaint.standing(self, edition_id: Str) -> Standing {
  claim (result is :corrected) == every error in @appearances {
    if error.edition_id == edition_id { @has_carried(error) }
  }

  // One that still owes is told what went wrong with its attempts, if it has made any.
  spec has_tried = any error in @appearances {
    error.edition_id == edition_id
      and not @has_carried(error)
      and any printing in @printings { comes_after(printing, error) }
  }

  spec has_tried_current_words = any error in @appearances {
    error.edition_id == edition_id and not @has_carried(error) and any printing in @printings {
      comes_after(printing, error) and @is_current(printing.version)
    }
  }

  claim (result is :buried) == has_tried_current_words
  claim (result is :old_wording) == (has_tried and not has_tried_current_words)

  // No bureau is blamed for burying a correction unless it ran behind the error, on an ordinary
  // page.
  claim if result is :buried {
    any error in @appearances {
      any printing in @printings {
        error.edition_id == edition_id
          and printing.edition_id == edition_id
          and printing.page > error.page
          and printing.corrections_page != some(printing.page)
      }
    }
  }

  errors = @unanswered_in(edition_id)
  if errors.is_empty() { return :corrected }

  attempts = @printings.filter(printing => errors.any(error => printing.follows(error)))
  if attempts.is_empty() { return :owed }
  if attempts.any(printing => @has_current_words(printing)) { :buried } else { :old_wording }
}

// The ids of the editions that have been asked to print the correction, and still owe it.
pub fn Complaint.debtors(self) -> List<Text> {
  // No edition is forgotten, and none is chased for a correction that it has carried.
  claim every id: Text { result.has(id) == @is_owed_by(id) }
  claim result.all_distinct(it => it)

  if not @has_wording_in_force() { return [] }
  @editions().filter(id => @appearances.any(it => it.edition_id == id and not @is_answered(it)))
}

pub fn Complaint.verdict(self, printing: Printing) -> Verdict {
  spec is_late_enough = any error in @appearances { comes_after(printing, error) }
  claim (result is :too_early) == not is_late_enough
  claim (result is :old_wording) == (is_late_enough and not @is_current(printing.version))

  // It counts if it puts an error right, and leaves none from before it still owed.
  claim (result is :counts)
    == ((any error in @appearances { @puts_right(printing, error) })
      and every error in @appearances {
        if comes_after(printing, error) { @puts_right(printing, error) or @has_carried(error) }
      })

  // No printing is called buried unless it ran behind an error, on an ordinary page.
  claim if result is :buried {
    printing.corrections_page != some(printing.page)
      and any error in @appearances { comes_after(printing, error) and printing.page > error.page }
  }

  errors = @appearances.filter(error => printing.follows(error))
  if errors.is_empty() { return :too_early }
  if not @has_current_words(printing) { return :old_wording }

  // It isn't held against a printing that it missed an error which another has put right.
  missed = errors.filter(error => not printing.is_prominent_for(error))
  if missed.size < errors.size and missed.all(error => @is_answered(error)) {
    :counts
  } else {
    :buried
  }
}

// The first paper that can carry the current wording, on the day of its approval. It's none if no
// edition owes, as when the editor has gone back to words that they've all printed.
pub fn Complaint.first_paper(self, no_paper: NoPaperDays, today: Date) -> Date? {
  claim (result is not none)
    == (@stage() is :being_corrected and @wordings.last() is some(it) and today <= it.approved_on)
  claim if result is some(first) and @wordings.last() is some(current) {
    current.approved_on.plus_days(1) is some(day) and calendar.is_next_paper(no_paper, day, first)
  }

  approved_on = try @wordings.last()?.approved_on
  if today > approved_on or @stage() is not :being_corrected { return none }
  day_after = approved_on.plus_days(1) else panic("nothing is approved on the calendar's last day")
  calendar.next_paper(no_paper, day_after)
}

// This lets a bureau's page foretell the verdict on a printing.
pub fn Complaint.yardstick(self, edition_id: Str, corrections_page: CorrectionsPage) -> Yardstick {
  claim result.corrections_page == corrections_page
  claim every version: Int { result.current_versions.has(version) == @is_current(version) }
  claim every error in @appearances {
    if error.edition_id == edition_id { result.errors.has(@error_page(error)) }
  }

  claim every listed in result.errors {
    any error in @appearances {
      error.edition_id == edition_id and listed == @error_page(error)
    }
  }

  own = @appearances.filter(it => it.edition_id == edition_id)
  var current_versions = List<Int>()
  for i, wording in @wordings {
    invariant every v: Int { current_versions.has(v) == (v <= i and @is_current(v)) }

    if wording.text == @wordings.last()?.text { current_versions.push(i + 1) }
  }

  Yardstick { errors: own.map(it => @error_page(it)), corrections_page, current_versions }
}

fn Complaint.error_page(self, error: Appearance) -> ErrorPage {
  ErrorPage { date: error.date, page: error.page, is_answered: @is_answered(error) }
}

// The appearances in this edition that no printing has put right.
pub fn Complaint.unanswered_in(self, edition_id: Str) -> List<Appearance> {
  @appearances.filter(error => error.edition_id == edition_id and not @is_answered(error))
}

fn Complaint.is_answered(self, error: Appearance) -> Bool {
  claim result == @has_carried(error)

  @printings.any(printing => {
    printing.follows(error) and @has_current_words(printing) and printing.is_prominent_for(error)
  })
}

// This compares words and not versions, so that going back to an earlier wording costs no reprints.
fn Complaint.has_current_words(self, printing: Printing) -> Bool {
  @has_words_of(printing, @wordings.size)
}

fn Complaint.has_words_of(self, printing: Printing, version: Int) -> Bool {
  @wording(printing.version) is some(printed)
    and 1 <= version <= @wordings.size
    and printed.text == @wordings[version - 1].text
}

pub fn Printing.follows(self, error: Appearance) -> Bool {
  @edition_id == error.edition_id and @date > error.date
}

fn Printing.is_prominent_for(self, error: Appearance) -> Bool {
  pages.is_allowed(@page, error.page, @corrections_page)
}
