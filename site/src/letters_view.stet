// What the readers said, and the form that fixes a slip in taking it down.
import editing { Draft }
import ../../share/days { date_text }
import ../../src/files { ComplaintFile, Letter }
import ../../src/intake { Details }
import ./layout { Field }
import ./parts { FormButtons, FormDialog, TextArea }
import ./words { language_of }

pub view Letters(file: ComplaintFile) {
  <section class="stack" aria-label="What readers said">
    <h2>"What readers said"</h2>
    <LetterCard letter={file.letter}/>
    for letter in file.duplicates { <LetterCard letter={letter} is_duplicate={true}/> }
  </section>
}

view LetterCard(letter: Letter, is_duplicate: Bool = false) {
  var is_amending = false

  <article class="letter">
    <p class="typed" lang={language_of(letter.problem)}>{letter.problem}</p>
    if letter.reader is some(reader) {
      given = [copy reader.name, copy reader.contact].filter(it => not it.is_blank())
      <p class="reader">
        {if given.is_empty() { "No name given" } else { given.join(", ") }}
      </p>
    }
    <div class="fact">
      <small class="muted">
        "{letter.source}, {date_text(letter.received_on)}"
        if is_duplicate {
          ", as "
          <a href="/complaints/{letter.number}">"#{letter.number}"</a>
        }
      </small>
      if letter.reader is some(reader) {
        <button class="link" aria-label="Amend #{letter.number}" on.click={@is_amending = true}>
          "Amend"
        </button>
        if @is_amending {
          <AmendDialog
            number={letter.number}
            details={Details { headline: letter.headline, problem: letter.problem, reader }}
            on.close={@is_amending = false}
          />
        }
      }
    </div>
  </article>
}

view AmendDialog(number: Int, details: Details, on.close) {
  var draft = Draft.of(details)

  <FormDialog title="Amend complaint #{number}" on.close={on.close()}>
    <form
      edits={edit @draft}
      key={number}
      data-never-store=""
      on.submit={
        await Server.intake.amend(number, form)
        await on.close()
      }
    >
      <Field label="Headline, as printed" value={edit @draft.headline} required/>
      <TextArea label="What the reader says is wrong" value={edit @draft.problem} required/>
      <div class="field-row">
        <Field label="Reader's name" value={edit @draft.reader.name} autocomplete="off"/>
        <Field label="Phone or address" value={edit @draft.reader.contact} autocomplete="off"/>
      </div>
      <FormButtons submit="Save" on.cancel={on.close()}/>
    </form>
  </FormDialog>
}
