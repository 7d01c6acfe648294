// Everything that has been done to a complaint, newest first.
import ../../share/days { moment_text }
import ../../src/files { ComplaintFile }

pub view History(file: ComplaintFile) {
  <section class="stack" aria-label="History">
    <h2>"History"</h2>
    <ol class="history">
      for i, entry in file.history.reversed() key i {
        <li>
          <p><b>{entry.who}</b> " {entry.what}."</p>
          if entry.quote is some(quote) { <blockquote class="typed">{quote}</blockquote> }
          <small class="muted">{moment_text(entry.at)}</small>
        </li>
      }
    </ol>
  </section>
}
