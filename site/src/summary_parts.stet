// The pieces of a complaint's row in a list.
import time { Date }
import ../../src/summaries { Debtor, Summary }
import ./edition_parts { DueNote, standing_look }
import ./parts { StageBadge }
import ./words { days_ago_text, language_of }

pub view HeadlineLink(number: Int, headline: Str) {
  <a class="headline" href="/complaints/{number}" lang={language_of(headline)}>{headline}</a>
}

pub view SummaryTitle(summary: Summary, today: Date) {
  <div class="two-lines summary-title">
    <HeadlineLink number={summary.number} headline={summary.headline}/>
    <small>
      "#{summary.number} · {summary.source} · {days_ago_text(time.days_between(summary.received_on, today))}"
    </small>
  </div>
}

// How the complaint has turned out so far. A duplicate shows the stage of the one that it
// joined.
pub view StageNote(summary: Summary) {
  <p class="row">
    if summary.main is some((number, stage)) {
      <StageBadge stage={stage}/>
      <small class="muted">"as #{number}"</small>
    } else {
      <StageBadge stage={summary.stage}/>
    }
  </p>
}

pub view Progress(summary: Summary) {
  live corrected = summary.edition_count - summary.debtor_count

  <p class="progress">
    <progress
      aria-label="Editions corrected"
      value="{@corrected}"
      max="{summary.edition_count}"
    ></progress>
    <small>"{@corrected} of {summary.edition_count}"</small>
  </p>
}

pub view Debtors(debtors: [Debtor]) {
  <p class="chips">
    for debtor in debtors {
      (title, tone) = standing_look(debtor.standing)
      <span class="standing">
        <span class="badge {tone}">"{debtor.name}: {title.lower_ascii()}"</span>
        <DueNote due={debtor.due}/>
      </span>
    }
  </p>
}
