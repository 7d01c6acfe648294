// The paper's policy: which printings count, which editions still owe one, and when a complaint is
// resolved.
part of complaint

pub type Stage = awaiting_wording | being_corrected | resolved | not_upheld | joined

// Where one edition stands. It still owes the correction unless it's `corrected`.
pub type Standing = owed | old_wording | buried | corrected

// What became of one printing. It's `too_early` if the only errors still listed came after it.
pub type Verdict = counts | buried | old_wording | too_early

// The brief's rule, written out apart from the code below, which is proved to agree with it.
spec fn Complaint.has_carried(self, error: Appearance) -> Bool {
  any printing in @printings {
    printing.edition_id == error.edition_id
      and error.date < printing.date
      and 1 <= printing.version <= @wordings.size
      and @wordings[printing.version - 1].text == @wordings[@wordings.size - 1].text
      and (printing.page <= error.page or printing.corrections_page == some(printing.page))
  }
}

pub fn Complaint.stage(self) -> Stage {
  claim (result is :resolved)
    == (@handling is :active and every error in @appearances { @has_carried(error) })

  // No reader is told that it's settled when nothing has been printed.
  claim if result is :resolved { @wordings.size > 0 and @printings.size > 0 }

  match @handling {
    :dismissed(_) => :not_upheld
    :joined(_) => :joined
    :active if @wordings.is_empty() => :awaiting_wording
    :active if @appearances.all(error => @is_answered(error)) => :resolved
    :active => :being_corrected
  }
}

pub fn Complaint.standing(self, edition_id: Str) -> Standing {
  claim (result is :corrected) == every error in @appearances {
    if error.edition_id == edition_id { @has_carried(error) }
  }

  // No bureau is blamed for burying a correction unless it ran behind the error, on an ordinary
  // page.
  claim if result is :buried {
    any error in @appearances {
      any printing in @printings {
        error.edition_id == edition_id
          and printing.edition_id == edition_id
          and printing.page > error.page
          and printing.corrections_page != some(printing.page)
      }
    }
  }

  errors = @unanswered_in(edition_id)
  if errors.is_empty() { return :corrected }

  attempts = @printings.filter(printing => errors.any(error => printing.follows(error)))
  if attempts.is_empty() { return :owed }
  if attempts.any(printing => @has_current_words(printing)) { :buried } else { :old_wording }
}

// The ids of the editions that have been asked to print the correction, and still owe it.
pub fn Complaint.debtors(self) -> List<Text> {
  // No edition is forgotten, and none is chased for a correction that it has carried.
  claim every id: Text {
    result.has(id)
      == (@is_due()
        and any error in @appearances { error.edition_id == id and not @has_carried(error) })
  }

  if not @is_due() { return [] }
  @editions().filter(id => @standing(id) is not :corrected)
}

pub fn Complaint.verdict(self, printing: Printing) -> Verdict {
  errors = @appearances.filter(error => printing.follows(error))
  if errors.is_empty() { return :too_early }
  if not @has_current_words(printing) { return :old_wording }

  // It isn't held against a printing that it missed an error which another has put right.
  missed = errors.filter(error => not printing.is_prominent_for(error))
  if missed.size < errors.size and missed.all(error => @is_answered(error)) {
    :counts
  } else {
    :buried
  }
}

// This lets a bureau's page foretell the verdict on a printing.
pub fn Complaint.yardstick(self, edition_id: Str, corrections_page: CorrectionsPage) -> Yardstick {
  own = @appearances.filter(it => it.edition_id == edition_id)
  var current_versions = List<Int>()
  for i, wording in @wordings {
    if wording.text == @wordings.last()?.text { current_versions.push(i + 1) }
  }

  Yardstick {
    errors: own.map(it => ErrorPage {
      date: it.date,
      page: it.page,
      is_answered: @is_answered(it),
    }),
    corrections_page,
    current_versions,
  }
}

// The appearances in this edition that no printing has put right.
pub fn Complaint.unanswered_in(self, edition_id: Str) -> List<Appearance> {
  @appearances.filter(error => error.edition_id == edition_id and not @is_answered(error))
}

fn Complaint.is_answered(self, error: Appearance) -> Bool {
  claim result == @has_carried(error)

  @printings.any(printing => {
    printing.follows(error) and @has_current_words(printing) and printing.is_prominent_for(error)
  })
}

// This compares words and not versions, so that going back to an earlier wording costs no reprints.
fn Complaint.has_current_words(self, printing: Printing) -> Bool {
  @wording(printing.version) is some(printed) and printed.text == @wordings.last()?.text
}

pub fn Printing.follows(self, error: Appearance) -> Bool {
  @edition_id == error.edition_id and @date > error.date
}

fn Printing.is_prominent_for(self, error: Appearance) -> Bool {
  pages.is_allowed(@page, error.page, @corrections_page)
}
