// Everything that has been done to a complaint, newest first.
import calls
import ../../share/days { moment_text }
import ../../src/files { ComplaintFile }
import ../../src/history { HistoryLine }
import ../../src/intake

pub view History(file: ComplaintFile) {
  <section class="stack" aria-label="History">
    <h2>"History"</h2>
    <form
      class="note-form"
      on.submit={
        await Server.intake.add_note(file.number, form)
        form.reset()
      }
    >
      <div>
        <textarea
          name="note"
          aria-label="Note"
          placeholder="A note that every bureau can read"
          required
        ></textarea>
      </div>
      <button class="small">"Add note"</button>
    </form>
    <Lines lines={file.history}/>
    <EarlierHistory number={file.number} count={file.earlier_lines}/>
  </section>
}

view Lines(lines: [HistoryLine]) {
  <ol class="history">
    for i, line in lines.reversed() key i {
      <li>
        <p><b>{line.who}</b> " {line.what}."</p>
        if line.quote is some(quote) { <blockquote class="typed">{quote}</blockquote> }
        <small class="muted">{moment_text(line.at)}</small>
      </li>
    }
  </ol>
}

// Offers the first `count` lines, a stretch at a time.
view EarlierHistory(number: Int, count: Int) {
  var is_open = false

  if count > 0 {
    <button class="small" aria-expanded={@is_open} on.click={@is_open = not @is_open}>
      "{count.with_noun("earlier line", "earlier lines")}"
    </button>
    if @is_open { <EarlierStretch number={number} count={count}/> }
  }
}

view EarlierStretch(number: Int, count: Int) {
  live latest = Server.files.earlier_history(number, count)
  live shown = calls.keep_previous(@latest)

  if @shown.value is some(stretch) {
    <Lines lines={stretch.lines}/>
    <EarlierHistory number={number} count={stretch.earlier}/>
  }
}
