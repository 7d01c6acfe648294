// Where each affected edition stands on a complaint, as it's shown.
import time { Date }
import ../share/advice { Yardstick }
import ../share/days
import ../share/due { Due }
import ../share/pages { Page }
import ./access { Viewer }
import ./calendar
import ./complaint { Appearance, Complaint, Printing, Standing, Verdict }
import ./extensions
import ./state { State }

pub data JudgedPrinting { printing: Printing, verdict: Verdict }

pub data EditionLine {
  key id: Text,
  name: Text,
  bureau: Text,
  standing: Standing,
  due: Due?,

  // Whether its record has a missed deadline on this complaint, even if it has since corrected it.
  has_missed: Bool,
  errors: List<Appearance>,
  printings: List<JudgedPrinting>,

  // The last ordinary page that would settle all that the edition owes. It's none if it owes
  // nothing.
  last_page: Page?,

  // The page that the next paper will have. That's the first after today's, which has been printed.
  next_corrections_page: Page?,
  yardstick: Yardstick,
  may_record: Bool,
  may_strike_out: Bool,
  may_extend: Bool,
}

// The line has its edition's standing, deadline and errors, and each of its printings with its
// verdict.
pub spec fn EditionLine.is_true_of(self, complaint: Complaint, today: Date) -> Bool {
  @standing == complaint.standing(@id)
    and @due == complaint.due(@id, today)
    and is_permutation(@errors, complaint.appearances.filter(it => it.edition_id == @id))
    and (every judged in @printings { judged.verdict == complaint.verdict(judged.printing) })
    and if complaint.has_wording_in_force() {
      is_permutation(
        @printings.map(it => it.printing),
        complaint.printings.filter(it => it.edition_id == @id),
      )
    } else {
      @printings.is_empty()
    }
}

// The editions that still owe the correction come first.
pub fn lines(db: State, viewer: Viewer, complaint: Complaint, now: Moment) -> List<EditionLine> {
  claim every id: Text { result.any(it => it.id == id) == complaint.ran_in(id) }
  claim every it in result { it.is_true_of(complaint, days.date_at(now)) }

  all_lines = complaint.editions().map(id => line(db, viewer, complaint, id, now))
  all_lines.sorted_by(it => (it.standing is :corrected, it.name[..]))
}

pub fn line(db: State, viewer: Viewer, complaint: Complaint, id: Str, now: Moment) -> EditionLine {
  claim result.id == id and result.is_true_of(complaint, days.date_at(now))
  claim db.editions.row(id) is some(own)
    and identical(result.yardstick, complaint.yardstick(id, own.corrections_page))
    and every day: Date {
      if calendar.is_next_paper(db.no_paper_days, days.date_at(now + 24h), day) {
        result.next_corrections_page == own.corrections_page.on(day)
      }
    }

  claim (result.last_page is not none) == complaint.is_owed_by(id)
  claim if result.last_page is some(last_page) {
    every page: Page {
      (page <= last_page) == every error in complaint.appearances {
        error.edition_id != id or complaint.has_carried(error) or page <= error.page
      }
    }
  }

  edition = db.edition(id)
  is_in_force = complaint.has_wording_in_force()
  today = days.date_at(now)
  next_paper = calendar.next_paper(db.no_paper_days, days.date_at(now + 24h))
  EditionLine {
    id,
    name: edition.name,
    bureau: db.bureau_name(edition.bureau_id),
    standing: complaint.standing(id),
    due: complaint.due(id, today),
    has_missed: complaint.has_missed(id, today),
    errors: complaint.appearances.filter(it => it.edition_id == id).sorted_by(it => it.date),
    printings: if is_in_force { judged_printings(complaint, id) } else { [] },
    last_page: if is_in_force {
      complaint.unanswered_in(id).map(it => it.page).min()
    } else {
      none
    },
    next_corrections_page: edition.corrections_page.on(next_paper),
    yardstick: complaint.yardstick(id, edition.corrections_page),
    may_record: is_in_force and viewer.runs(edition),
    may_strike_out: is_in_force and viewer.may_strike_out(edition),
    may_extend: is_in_force and viewer.is_editor and extensions.is_possible(complaint, id, today),
  }
}

fn judged_printings(complaint: Complaint, edition_id: Str) -> List<JudgedPrinting> {
  own = complaint.printings.filter(it => it.edition_id == edition_id).sorted_by(it => it.date)
  own.map(printing => JudgedPrinting { printing, verdict: complaint.verdict(printing) })
}
