// The Bureaus screen, on which an editor sets up the paper's bureaus and editions.
import calls { Edit, Seen }
import time { Date }
import unicode
import server/backend { Staff, Tx }
import ../share/days
import ../share/pages { CorrectionsPage, Move, Page }
import ./access
import ./paper { Bureau, Edition, PlaceName }
import ./state { State }

pub data EditionDetails { name: PlaceName, bureau_id: Text }
pub data ListedEdition { key id: Text, details: EditionDetails, corrections_page: CorrectionsPage }
pub data ListedBureau { key id: Text, name: PlaceName, editions: List<ListedEdition> }

fn EditionDetails.new(edition: Edition) -> EditionDetails {
  EditionDetails { name: edition.name, bureau_id: edition.bureau_id }
}

// Bureaus and their editions are in the order of their names.
export query bureaus(_: Staff, db: State) -> List<ListedBureau> {
  editions = db.editions.all_by(it => it.name).map(row => ListedEdition {
    id: row.key(),
    details: EditionDetails(row.value()),
    corrections_page: row.value().corrections_page,
  })

  db.bureaus.all_by(it => it.name).map(row => ListedBureau {
    id: row.key(),
    name: row.value().name,
    editions: editions.filter(edition => edition.details.bureau_id == row.key()),
  })
}

export mutation add_bureau(_: Staff, edit db: State, edit tx: Tx, name: PlaceName) -> Text {
  id = tx.new_id()
  save_bureau(edit db, id, name)
  id
}

export mutation rename_bureau(
  _: Staff,
  edit db: State,
  id: Text,
  change: Edit<PlaceName>,
) -> PlaceName {
  name = change.over(access.bureau(db, id).name)
  save_bureau(edit db, id, name)
  name
}

fn save_bureau(edit db: State, id: Str, name: PlaceName) {
  if db.bureaus.find(it => it.name, unicode.name_key(name)) is some((other_id, _))
      and other_id != id {
    fail calls.invalid("There's already a bureau with that name.")
  }

  db.bureaus.put(id, Bureau { name })
}

export mutation add_edition(
  _: Staff,
  edit db: State,
  edit tx: Tx,
  bureau_id: Text,
  name: PlaceName,
  corrections_page: Page?,
) -> Text {
  claim if succeeds {
    db.editions.row(result) is some(added)
      and added.bureau_id == bureau_id
      and every day: Date { added.corrections_page.on(day) == corrections_page }
  }

  id = tx.new_id()
  page = CorrectionsPage { at_first: corrections_page }
  check_edition(db, id, EditionDetails { name, bureau_id })
  db.editions.insert(id, Edition { name, bureau_id, corrections_page: page })
  id
}

export mutation edit_edition(
  _: Staff,
  edit db: State,
  edit tx: Tx,
  id: Text,
  change: Edit<EditionDetails>,
) -> EditionDetails {
  // A new name or bureau doesn't disturb the corrections page.
  claim db.editions.row(id)?.corrections_page == (old db).editions.row(id)?.corrections_page
  claim db.editions.differs_only_at((old db).editions, id)

  var edition = access.edition(db, id)
  details = change.over(EditionDetails(edition))
  check_edition(db, id, details)
  edition.name = details.name
  edition.hand_to(details.bureau_id, days.date_at(tx.now))
  db.editions.put(id, edition)
  details
}

export mutation move_corrections_page(
  _: Staff,
  edit db: State,
  edit tx: Tx,
  id: Text,
  seen: Seen<CorrectionsPage>,
  move: Move,
) {
  claim succeeds
    == ((old db).editions.row(id)?.corrections_page == seen.value
      and move.since > days.date_at(tx.now))
  claim if succeeds {
    (old db).editions.row(id) is some(was)
      and db.editions.row(id) is some(now)
      and every day: Date {
        now.corrections_page.on(day)
          == if day < move.since { was.corrections_page.on(day) } else { move.page }
      }
  }

  // It can't change the verdict on a printing that's already recorded, or on another edition's.
  claim identical(db, State { ..old db, editions: db.editions })
  claim db.editions.differs_only_at((old db).editions, id)

  var edition = access.edition(db, id)
  seen.check_unchanged(edition.corrections_page)
  if move.since <= days.date_at(tx.now) {
    fail calls.invalid("A move has to start with tomorrow's paper, or a later one.", field: "since")
  }

  edition.corrections_page.move(move)
  db.editions.put(id, edition)
}

fn check_edition(db: State, id: Str, details: EditionDetails) {
  _ = access.bureau(db, details.bureau_id)
  namesake = db.editions.find(it => it.name, unicode.name_key(details.name))
  if namesake is some((other_id, _)) and other_id != id {
    fail calls.invalid("There's already an edition with that name.")
  }
}
