// The first screen, which has whatever is waiting for this person.
import icons { Icon }
import ../../share/days { date_text }
import ../../src/account
import ../../src/desk
import ./bureau_desk { BureauWork }
import ./shell { Shell }
import ./standards_desk { StandardsWork }

view DeskScreen() at "/" in Shell {
  live me = await Server.account.me()
  live mine = await Server.desk.mine()
  live is_admitted = @mine.bureau is not none or @mine.standards is not none

  <header>
    <hgroup>
      <h1>
        if @me.bureau is some(name) and not @me.is_editor {
          "{name} bureau"
        } else if @is_admitted {
          "Standards desk"
        } else {
          "Welcome, {@me.name}"
        }
      </h1>
      <p>{date_text(@mine.today)}</p>
    </hgroup>
    if @is_admitted {
      <a class="button primary" href="/new-complaint"><Icon name={icons.plus}/>"New complaint"</a>
    }
  </header>
  if @mine.standards is some(standards) { <StandardsWork desk={standards} today={@mine.today}/> }
  if @mine.bureau is some(bureau) { <BureauWork desk={bureau} today={@mine.today}/> }
  if not @is_admitted {
    <p class="empty">"You aren't posted to a bureau yet. Ask the standards editor to post you."</p>
  }
}
