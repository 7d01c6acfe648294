// Joining a complaint to the one that it duplicates, and what's shown once it has been.
import calls
import icons { Icon }
import router
import widgets/dialog
import ../../src/duplicates { Replacement }
import ../../src/files { ComplaintFile, Join }
import ../../src/likeness { Candidate }
import ../../src/rulings
import ./parts { FormDialog, StageBadge }
import ./words { language_of }

pub view DuplicateHint(number: Int, on.compare) {
  live candidates = Server.likeness.candidates(number, "")

  likely = (@candidates else []).first_where(it => it.is_likely) else return

  <div class="alert warning notice">
    <p>
      "This may be a duplicate of #{likely.basis.number}, “{likely.basis.headline}”"
      if likely.found_by is some(lead) { ", like #{lead.number}, “{lead.headline}”" }
      "."
    </p>
    <button class="small" on.click={on.compare()}>"Compare"</button>
  </div>
}

pub view JoinDialog(file: ComplaintFile, on.close) {
  var search = ""
  live latest = Server.likeness.candidates(file.number, @search)
  live found = calls.keep_previous(@latest)
  live decision = calls.deciding_on(file.basis)

  <FormDialog title="Which complaint does this duplicate?" on.close={on.close()}>
    <div class="stack">
      <p class="letter typed">{file.letter.problem}</p>
      <input
        type="search"
        aria-label="Search complaints"
        placeholder="Search by words, or by #number"
        value={edit @search}
      />
      if @found.value is some(candidates) {
        if candidates.is_empty() { <p class="empty">"No other complaint matches."</p> }
        <ul class="list candidates">
          for candidate in candidates key candidate.basis.number {
            <CandidateRow candidate={candidate} duplicate={@decision.seen}/>
          }
        </ul>
      }
      <div class="row"><button class="end" on.click={on.close()}>"Cancel"</button></div>
    </div>
  </FormDialog>
}

view CandidateRow(candidate: Candidate, duplicate: calls.Seen<rulings.Basis>) {
  live main = candidate.basis
  live decision = calls.deciding_on(@main)
  live may_join = candidate.stage is not :not_upheld

  // These stay as they were first shown, so that new words can't slip in under a confirmation.
  var asking_about: Replacement? = none

  fn join(confirmed: Replacement?) {
    @asking_about = none
    await Server.duplicates.join(duplicate, @decision.seen, confirmed)
    router.push("/complaints/{@main.number}")
  }

  <li>
    <div>
      <b lang={language_of(@main.headline)}>"{@main.headline} "</b>
      <StageBadge stage={candidate.stage}/>
      <p class="typed">{@main.problem}</p>
      if candidate.found_by is some(lead) {
        <p class="typed">"Found by its duplicate #{lead.number}, “{lead.headline}”."</p>
      }
      <small>
        if not @may_join {
          "#{@main.number} was turned down, so nothing can join it."
        } else if candidate.would_add.is_empty() {
          "Joining adds nothing to its list."
        } else {
          "Joining adds {candidate.would_add.join("; ")}."
        }
      </small>
    </div>
    if @may_join {
      <button
        class="small"
        on.click={
          if candidate.would_replace is some(words) {
            @asking_about = words
          } else {
            await join(none)
          }
        }
      >
        <Icon name={icons.merge}/>"Join to #{@main.number}"
      </button>
    }
    if @asking_about is some(words) {
      <ReplacementDialog
        number={duplicate.value.number}
        main_number={@main.number}
        words={words}
        on.confirm={await join(words)}
        on.close={@asking_about = none}
      />
    }
  </li>
}

view ReplacementDialog(number: Int, main_number: Int, words: Replacement, on.confirm, on.close) {
  <FormDialog title="#{number} and #{main_number} have different wordings" on.close={on.close()}>
    // With the focus on a button, a long wording would open scrolled past its warning.
    <div class="stack" tabindex="-1" autofocus>
      <CaptionedWords
        caption="#{number}'s wording, which will no longer be owed"
        text={words.ended}
      />
      <CaptionedWords
        caption="#{main_number}'s wording, which will stand for both"
        text={words.kept}
      />
      <div class="row">
        <button class="end" on.click={on.close()}>"Cancel"</button>
        <button class="primary" on.click={await on.confirm()}>"Join anyway"</button>
      </div>
    </div>
  </FormDialog>
}

view CaptionedWords(caption: Str, text: Str) {
  <figure class="clipping">
    <figcaption><b>{caption}</b></figcaption>
    <blockquote class="typed" lang={language_of(text)}>{text}</blockquote>
  </figure>
}

pub view JoinedNotice(number: Int, join: Join, may_separate: Bool) {
  fn separate() {
    detail =
      "#{join.number} keeps the appearances that it gained. Remove any that don't belong there."
    if await dialog.confirm(
      "Separate this from #{join.number}?",
      detail: detail,
      accept: "Separate",
    ) {
      await Server.duplicates.separate(number, join.number)
    }
  }

  <div class="alert notice">
    <p>
      "This is a duplicate. It's being dealt with as "
      <a href="/complaints/{join.main_number}">"complaint #{join.main_number}"</a>
      ". "
      <StageBadge stage={join.stage}/>
    </p>
    if may_separate {
      <button class="small" on.click={await separate()}>"Separate it"</button>
    }
  </div>
}
