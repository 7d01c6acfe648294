// Who may see and do what. An export that's only for editors takes `Staff`. Every other test of who
// the user is goes here.
import calls
import server/backend { User }
import ./paper { Bureau, Edition }
import ./roles { Role }
import ./state { State }

pub fn is_editor(user: User) -> Bool { user.role >= Role.editor.rank() }

pub fn bureau(db: State, id: Str) -> Bureau {
  db.bureaus.get(id) else fail calls.not_found("There's no such bureau.")
}

pub fn edition(db: State, id: Str) -> Edition {
  db.editions.get(id) else fail calls.not_found("There's no such edition.")
}
