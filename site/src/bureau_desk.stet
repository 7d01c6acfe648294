// A bureau's work: the corrections that its editions owe, and news for its readers.
import time { Date }
import ../../share/days { date_text }
import ../../src/desk { BureauDesk, Job }
import ./edition_parts { DueNote, RecordButton, Requirement, StandingBadge }
import ./summary_parts { HeadlineLink, StageNote, SummaryTitle }
import ./wording_view { Clipping }

pub view BureauWork(desk: BureauDesk, today: Date) {
  live owed = desk.jobs.sum(job => job.lines.size)

  <div class="with-sidebar">
    <section class="stack" aria-label="For your next paper" tabindex="-1">
      <div class="row">
        <h2>"For your next paper"</h2>
        if @owed > 0 {
          <p class="muted tally">"{@owed.with_noun("printing", "printings")} owed"</p>
        }
      </div>
      if desk.jobs.is_empty() { <p class="empty">"Your editions owe no corrections."</p> }
      for job in desk.jobs { <JobCard job={job} today={today}/> }
    </section>
    <section class="stack" aria-label="From your readers">
      <h2>"From your readers"</h2>
      if desk.passed_on.is_empty() {
        <p class="empty">"The complaints that you pass on will be listed here."</p>
      } else {
        <ul class="summaries">
          for summary in desk.passed_on {
            <li><SummaryTitle summary={summary} today={today}/><StageNote summary={summary}/></li>
          }
        </ul>
      }
    </section>
  </div>
}

view JobCard(job: Job, today: Date) {
  <article class="job">
    <h3>
      <HeadlineLink number={job.number} headline={job.headline}/>
      <small class="muted">" #{job.number}"</small>
    </h3>
    if job.wordings.last() is some(wording) {
      <Clipping wording={wording} first_paper={job.first_paper}/>
    }
    <ul class="ledger">
      for line in job.lines {
        <li>
          <div class="row">
            <h4>{line.name}</h4><StandingBadge standing={line.standing}/><DueNote due={line.due}/>
          </div>
          <div class="facts">
            <Requirement line={line}/>
            for error in line.errors key (error.date, error.page) {
              <small class="muted">"Error on page {error.page}, {date_text(error.date)}"</small>
            }
          </div>
          <div class="outcome">
            <RecordButton number={job.number} wordings={job.wordings} line={line} today={today}/>
          </div>
        </li>
      }
    </ul>
  </article>
}
