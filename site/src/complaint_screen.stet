// One complaint's file.
import icons { Icon }
import ../../share/numbers { TypedNumber }
import ../../src/account
import ../../src/files
import ./dismissal_view { DismissDialog, DismissedNotice }
import ./history_view { History }
import ./joining_view { DuplicateHint, JoinDialog, JoinedNotice }
import ./ledger_view { Ledger }
import ./letters_view { Letters }
import ./parts { StageBadge }
import ./shell { Shell }
import ./wording_view { WordingSection }
import ./words { language_of }

view ComplaintScreen(typed: TypedNumber) at "/complaints/{typed}" in Shell {
  live file = await Server.files.open(typed.value)
  live headline = @file.letter.headline
  live me = await Server.account.me()
  var is_joining = false
  var is_dismissing = false

  number = typed.value

  <title>"#{number} {@headline}"</title>
  <header>
    <hgroup>
      <p class="row stage-line">"Complaint #{number}" <StageBadge stage={@file.stage}/></p>
      <h1 lang={language_of(@headline)}>{@headline}</h1>
    </hgroup>
    if @file.may_rule {
      <button on.click={@is_joining = true}><Icon name={icons.merge}/>"Join to another"</button>
      if @file.wordings.is_empty() {
        <button on.click={@is_dismissing = true}><Icon name={icons.ban}/>"Turn down"</button>
      }
    }
  </header>
  if @file.joined_to is some(join) {
    <JoinedNotice number={number} join={join} may_separate={@me.is_editor}/>
  } else if @file.reason_not_upheld is some(reason) {
    <DismissedNotice number={number} reason={reason} may_reopen={@me.is_editor}/>
  } else if @file.may_rule and @file.stage is :awaiting_wording {
    <DuplicateHint number={number} on.compare={@is_joining = true}/>
  }
  if @is_joining {
    <JoinDialog file={@file} on.close={@is_joining = false}/>
  }
  if @is_dismissing {
    <DismissDialog file={@file} on.close={@is_dismissing = false}/>
  }
  <div class="with-sidebar">
    <div class="stack">
      if @file.stage is not (:joined | :not_upheld) { <WordingSection file={@file}/> }
      <Ledger file={@file}/>
    </div>
    <aside class="stack">
      <Letters file={@file}/>
      <History file={@file}/>
    </aside>
  </div>
}
