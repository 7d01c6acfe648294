// An editor sets up the paper's bureaus.
import calls { Edit }
import unicode
import server/backend { Staff, Tx }
import ./access
import ./paper { Bureau, PlaceName }
import ./state { State }

pub data ListedBureau { key id: Text, name: PlaceName }

export query bureaus(_: Staff, db: State) -> List<ListedBureau> {
  listed = db.bureaus.all().map(row => ListedBureau { id: row.key(), name: row.value().name })
  listed.sorted_by(bureau => unicode.name_key(bureau.name))
}

export mutation add_bureau(_: Staff, edit db: State, edit tx: Tx, name: PlaceName) -> Text {
  id = tx.new_id()
  save_bureau(edit db, id, name)
  id
}

export mutation rename_bureau(
  _: Staff,
  edit db: State,
  id: Text,
  change: Edit<PlaceName>,
) -> PlaceName {
  name = change.over(access.bureau(db, id).name)
  save_bureau(edit db, id, name)
  name
}

fn save_bureau(edit db: State, id: Str, name: PlaceName) {
  if db.bureaus.find(it => it.name, unicode.name_key(name)) is some((other_id, _))
      and other_id != id {
    fail calls.invalid("There's already a bureau with that name.")
  }

  db.bureaus.put(id, Bureau { name })
}
