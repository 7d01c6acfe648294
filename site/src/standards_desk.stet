// An editor's work: complaints to rule on, and editions to chase.
import time { Date }
import ../../src/desk { StandardsDesk }
import ./summary_parts { Debtors, Progress, SummaryTitle }

pub view StandardsWork(desk: StandardsDesk, today: Date) {
  live debtors = desk.being_corrected.flat_map(chase => copy chase.debtors)
  live buried = @debtors.count(debtor => debtor.standing is :buried)
  live overdue = @debtors.count(debtor => debtor.due?.is_overdue() == true)

  if not desk.has_editions {
    <div class="alert notice">
      <p>
        "To begin, add the paper's bureaus and their editions. Then invite the people who work there."
      </p>
      <a class="button small" href="/bureaus">"Set up bureaus"</a>
    </div>
  }
  <dl class="stats">
    <div><dt>"Awaiting wording"</dt><dd>"{desk.awaiting_wording.size}"</dd></div>
    <div><dt>"Printings owed"</dt><dd>"{@debtors.size}"</dd></div>
    <div><dt>"Of those, buried"</dt><dd class.warning={@buried > 0}>"{@buried}"</dd></div>
    <div><dt>"Overdue"</dt><dd class.danger={@overdue > 0}>"{@overdue}"</dd></div>
    <div><dt>"Resolved"</dt><dd>"{desk.resolved_count}"</dd></div>
  </dl>
  <div class="with-sidebar">
    <section class="stack" aria-label="Still to be printed">
      <h2>"Still to be printed"</h2>
      if desk.being_corrected.is_empty() {
        <p class="empty">"No edition owes a correction."</p>
      } else {
        <ul class="summaries">
          for chase in desk.being_corrected key chase.summary.number {
            <li>
              <SummaryTitle summary={chase.summary} today={today}/>
              <Progress summary={chase.summary}/>
              <Debtors debtors={chase.debtors}/>
            </li>
          }
        </ul>
      }
    </section>
    <section class="stack" aria-label="Waiting for your ruling">
      <h2>"Waiting for your ruling"</h2>
      if desk.awaiting_wording.is_empty() {
        <p class="empty">"No complaint is waiting."</p>
      } else {
        <ul class="summaries">
          for summary in desk.awaiting_wording {
            <li><SummaryTitle summary={summary} today={today}/></li>
          }
        </ul>
      }
    </section>
  </div>
}
