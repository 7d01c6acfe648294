// One complaint's file.
import icons { Icon }
import ../../share/days { date_text }
import ../../src/account
import ../../src/files { Letter }
import ./dismissal_view { DismissDialog, DismissedNotice }
import ./history_view { History }
import ./joining_view { DuplicateHint, JoinDialog, JoinedNotice }
import ./ledger_view { Ledger }
import ./parts { StageBadge }
import ./shell { Shell }
import ./wording_view { WordingSection }
import ./words { language_of }

view ComplaintScreen(number: Int) at "/complaints/{number}" in Shell {
  live file = await Server.files.open(number)
  live headline = @file.letter.headline
  live me = await Server.account.me()
  var is_joining = false
  var is_dismissing = false

  <title>"#{number} {@headline}"</title>
  <header>
    <hgroup>
      <p class="row kicker">"Complaint #{number}" <StageBadge stage={@file.stage}/></p>
      <h1 lang={language_of(@headline)}>{@headline}</h1>
    </hgroup>
    if @file.may_rule {
      <button on.click={@is_joining = true}><Icon name={icons.merge}/>"Join to another"</button>
      if @file.wordings.is_empty() {
        <button on.click={@is_dismissing = true}><Icon name={icons.ban}/>"Turn down"</button>
      }
    }
  </header>
  if @file.joined_to is some(join) {
    <JoinedNotice number={number} join={join} may_separate={@me.is_editor}/>
  } else if @file.reason_not_upheld is some(reason) {
    <DismissedNotice number={number} reason={reason} may_reopen={@me.is_editor}/>
  } else if @file.may_rule and @file.stage is :awaiting_wording {
    <DuplicateHint number={number} on.compare={@is_joining = true}/>
  }
  if @is_joining {
    <JoinDialog file={@file} on.close={@is_joining = false}/>
  }
  if @is_dismissing {
    <DismissDialog file={@file} on.close={@is_dismissing = false}/>
  }
  <div class="with-sidebar">
    <div class="stack">
      if @file.stage is not (:joined | :not_upheld) { <WordingSection file={@file}/> }
      <Ledger file={@file}/>
    </div>
    <aside class="stack">
      <section class="stack" aria-label="What readers said">
        <h2>"What readers said"</h2>
        <LetterCard letter={@file.letter}/>
        for letter in @file.duplicates { <LetterCard letter={letter} is_duplicate={true}/> }
      </section>
      <History file={@file}/>
    </aside>
  </div>
}

view LetterCard(letter: Letter, is_duplicate: Bool = false) {
  <article class="letter">
    <p class="typed" lang={language_of(letter.problem)}>{letter.problem}</p>
    if letter.reader is some(reader) {
      given = [copy reader.name, copy reader.contact].filter(it => not it.is_blank())
      <p class="reader">
        {if given.is_empty() { "No name given" } else { given.join(", ") }}
      </p>
    }
    <small class="muted">
      "{letter.source}, {date_text(letter.received_on)}"
      if is_duplicate {
        ", as "
        <a href="/complaints/{letter.number}">"#{letter.number}"</a>
      }
    </small>
  </article>
}
