// The first screen, which has whatever is waiting for this person.
import ./shell { Shell }

view DeskScreen() at "/" in Shell {
  <header>
    <h1>"Your desk"</h1>
    <a class="button primary" href="/new-complaint">"New complaint"</a>
  </header>
  <p class="empty">"Nothing is waiting for you."</p>
}
