// These tests break each rule in `State.rules` on purpose. The mutations never do, so nothing else
// would notice if a rule were weakened or removed.
import ../share/pages { CorrectionsPage }

fn sample_state() -> State {
  var sample = State {}
  for id in ["gaya", "patna"] {
    sample.bureaus.insert(id, Bureau { name: id })
    sample.editions.insert(id, edition_at(id, name: id))
  }

  sample.postings.insert("ravi", "gaya")
  sample.postings.insert("sunita", "patna")
  sample
}

fn edition_at(bureau_id: Str, name: Str = "New") -> Edition {
  Edition { name, bureau_id, corrections_page: CorrectionsPage { at_first: none } }
}

// Meera is an editor, and everyone else is bureau staff.
fn is_allowed(user_id: Str, make_edit: fn(edit State)) -> Bool {
  role: Role = if user_id == "meera" { :editor } else { :bureau }
  before = sample_state()
  var after = copy before, tx = saved_state.fake_tx(user_id, Moment.epoch(), role.rank())
  make_edit(edit after)
  saved_state.run_rules(before, after, edit tx)
  tx.broken_rule is none
}

fn is_only_for_editors(make_edit: fn(edit State)) -> Bool {
  is_allowed("meera", make_edit) and not is_allowed("ravi", make_edit)
}

test "only an editor can set someone else's name" {
  expect is_allowed("ravi", db => db.names.put("ravi", "Ravi"))
  expect is_only_for_editors(db => db.names.put("sunita", "Sunita"))
}

test "only an editor sets up the paper" {
  expect is_only_for_editors(db => db.bureaus.put("ara", Bureau { name: "Ara" }))
  expect is_only_for_editors(db => db.editions.put("gaya", edition_at("patna")))
  expect is_only_for_editors(db => db.postings.put("ravi", "patna"))
}

test "no bureau or edition is deleted, and an edition's or a person's bureau exists" {
  expect not is_allowed("meera", db => db.bureaus.remove("gaya"))
  expect not is_allowed("meera", db => db.editions.remove("gaya"))
  expect not is_allowed("meera", db => db.editions.put("gaya", edition_at("nowhere")))
  expect not is_allowed("meera", db => db.postings.put("ravi", "nowhere"))
}
