// The first screen, which has whatever is waiting for this person.
import ./shell { Shell }

view DeskScreen() at "/" in Shell {
  <h1>"Your desk"</h1>
  <p class="empty">"Nothing is waiting for you."</p>
}
