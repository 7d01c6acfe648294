// The frame around every screen that needs an account.
import avatar { Avatar }
import icons { Icon }
import router
import widgets/dialog
import widgets/menus
import widgets/toasts
import ../../src/account { Me }
import ../../src/roles { Role }
import ./layout { Layout }

pub view Shell(children: view()) in Layout {
  live me = await Server.account.me()

  // Shows what the other desks have done meanwhile.
  task live { await Server.follow_changes() }

  <div class="shell">
    <header>
      <a class="brand" href="/"><Icon name={icons.newspaper}/>"Corrections Desk"</a>
      <nav>
        <a href="/" aria-current={current_if("")}><Icon name={icons.inbox}/>"Desk"</a>
        if @me.is_editor or @me.bureau is not none {
          <a href="/complaints" aria-current={current_if("complaints")}>
            <Icon name={icons.files}/>"Complaints"
          </a>
          <a href="/editions" aria-current={current_if("editions")}>
            <Icon name={icons.list_checks}/>"Editions"
          </a>
          <a href="/record" aria-current={current_if("record")}>
            <Icon name={icons.calendar_check}/>"Record"
          </a>
        }
        if @me.is_editor {
          <a href="/bureaus" aria-current={current_if("bureaus")}>
            <Icon name={icons.map_pin}/>"Bureaus"
          </a>
          <a href="/people" aria-current={current_if("people")}>
            <Icon name={icons.users}/>"People"
          </a>
        }
      </nav>
      <AccountMenu me={@me}/>
    </header>
    <main class="flow">children()</main>
  </div>
  <dialog.ConfirmDialog/>
  <toasts.ToastList/>
}

fn current_if(section: Str) -> Literal? {
  if (router.segments().first() else "") == section { "page" } else { none }
}

view AccountMenu(me: Me) {
  <menus.Menu class="ghost" aria-label="Account">
    view label() {
      <Avatar name={me.name}/>
      post = if me.bureau is some(name) { "{name} bureau" } else { role_title(me.role) }
      <span class="wide-only"><span class="two-lines">{me.name} <small>{post}</small></span></span>
    }
    <menus.MenuLink href="/account">"Change password"</menus.MenuLink>
    <menus.MenuItem on.click={Server.sign_out("/")}>"Sign out"</menus.MenuItem>
  </menus.Menu>
}

pub table role_title(role: Role) -> Str {
  :bureau => "Bureau staff"
  :editor => "Standards editor"
  :admin  => "Admin"
}
