// Everything that has been done to a complaint, newest first.
import ../../share/days { moment_text }
import ../../src/files { ComplaintFile }
import ../../src/intake

pub view History(file: ComplaintFile) {
  <section class="stack" aria-label="History">
    <h2>"History"</h2>
    <form
      class="note-form"
      on.submit={
        await Server.intake.add_note(file.number, form)
        form.reset()
      }
    >
      <div>
        <textarea
          name="note"
          aria-label="Note"
          placeholder="A note that every bureau can read"
          required
        ></textarea>
      </div>
      <button class="small">"Add note"</button>
    </form>
    <ol class="history">
      for i, entry in file.history.reversed() key i {
        <li>
          <p><b>{entry.who}</b> " {entry.what}."</p>
          if entry.quote is some(quote) { <blockquote class="typed">{quote}</blockquote> }
          <small class="muted">{moment_text(entry.at)}</small>
        </li>
      }
    </ol>
  </section>
}
