// Proves that what a bureau is told before it prints is borne out once the printing is recorded.
// Nothing calls this code.
import time { Date }
import ../share/advice { Yardstick }
import ../share/days
import ../share/pages { CorrectionsPage, Page }
import ./access { Viewer }
import ./calendar
import ./complaint { Complaint, Printing }
import ./ledger
import ./printings { Run, foretold }
import ./state { State }

// `later` is `complaint` once the printing has been recorded.
spec fn is_recorded(complaint: Complaint, printing: Printing, later: Complaint) -> Bool {
  later.printings == complaint.printings + [printing]
    and later.appearances == complaint.appearances
    and later.wordings == complaint.wordings
}

// The form's advice is the verdict that the printing then gets.
pub proof fn advice_is_the_verdict(
  complaint: Complaint,
  corrections_page: CorrectionsPage,
  printing: Printing,
  approved_on: Date,
  today: Date,
  later: Complaint,
) {
  require approved_on < printing.date <= today
  require printing.corrections_page == corrections_page.on(printing.date)
  require is_recorded(complaint, printing, later)
  claim if complaint.yardstick(printing.edition_id, corrections_page) returns yardstick {
    if yardstick.advise(
      printing.date, printing.page, printing.version, approved_on, today,
    ) returns advice {
      foretold(advice) == later.verdict(printing)
    }
  }

  recording_adds(complaint, printing, later)
}

// The form objects to exactly the dates that saving refuses, so it advises no pages for those.
pub proof fn advice_foretells_a_refusal(
  complaint: Complaint,
  corrections_page: CorrectionsPage,
  edition_id: Str,
  run: Run,
  typed: Page?,
  today: Date,
) {
  require 1 <= run.version <= complaint.wordings.size
  require every other in complaint.printings {
    other.edition_id != edition_id or other.date != run.date or other.page != run.page
  }

  spec approved_on = complaint.wordings[run.version - 1].approved_on
  claim if complaint.yardstick(edition_id, corrections_page) returns yardstick {
    if yardstick.advise(run.date, typed, run.version, approved_on, today) returns advice {
      (advice is :counts_on(_, _) | :too_far_back(_) | :old_wording)
        == printings.could_have_run(complaint, edition_id, run, today)
    }
  }
}

// The pages that the form names are exactly those that it wouldn't warn of.
pub proof fn named_pages_count(
  yardstick: Yardstick,
  date: Date,
  typed: Page?,
  version: Int,
  approved_on: Date,
  today: Date,
  page: Page,
) {
  claim if yardstick.advise(date, typed, version, approved_on, today) returns :counts_on(
    last_page, corrections_page,
  ) {
    if yardstick.advise(date, page, version, approved_on, today) returns advice {
      (advice is :counts_on(_, _)) == (page <= last_page or page == corrections_page)
    }
  }
}

// An edition that owes is told of exactly the pages that would settle it in its next paper, which
// is on the first day after today that has one.
pub proof fn advised_pages_settle_it(
  db: State,
  viewer: Viewer,
  complaint: Complaint,
  now: Moment,
  printing: Printing,
  later: Complaint,
) {
  require calendar.is_next_paper(db.no_paper_days, days.date_at(now + 24h), printing.date)
  require complaint.is_current(printing.version)
  require printing.corrections_page
    == db.editions.row(printing.edition_id)?.corrections_page.on(printing.date)

  // No error is listed before its paper has come out.
  require every error in complaint.appearances { error.date < printing.date }
  require is_recorded(complaint, printing, later)
  claim if ledger.line(db, viewer, complaint, printing.edition_id, now) returns line {
    if line.last_page is some(last_page) {
      (printing.page <= last_page or printing.page == line.next_corrections_page)
        == (later.standing(printing.edition_id) is :corrected)
    }
  }

  recording_adds(complaint, printing, later)
}

proof fn recording_adds(complaint: Complaint, printing: Printing, later: Complaint) {
  require is_recorded(complaint, printing, later)
  claim every error in complaint.appearances {
    later.has_carried(error)
      == (complaint.has_carried(error) or complaint.puts_right(printing, error))
  }
}
