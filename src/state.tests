// These tests break each rule in `State.rules` on purpose. The mutations never do, so nothing else
// would notice if a rule were weakened or removed.
import ../share/pages { CorrectionsPage, Move, Page }
import ./intake
import ./paper { Handover }
import ./complaint { Deadline, Handling, Wording, complaint_with, printed, ran, worded }

const today = Date.of(2027, 3, 5) else never

// Complaint 1 came from Ravi's bureau, Gaya, and has one wording. Complaint 9 has none yet. Each
// bureau has one edition, and Patna's corrections page has moved today. Gaya has buried its
// correction, which was due yesterday, and Patna's is due today.
fn sample_state() -> State {
  var sample = State {}
  for id in ["gaya", "patna"] {
    sample.bureaus.insert(id, Bureau { name: id })
    sample.editions.insert(id, edition_at(id, name: id))
  }

  _ = sample.editions.update("patna", it => it.corrections_page.move(Move {
    since: today,
    page: 2,
  }))

  sample.no_paper_days.insert(Date.of(2027, 3, 22) else never, "Holi")
  sample.inviters.insert("anil", "vikram")
  sample.postings.insert("ravi", "gaya")
  sample.postings.insert("sunita", "patna")
  sample.complaints.insert(1, complaint_with([ran("gaya", 3), ran("patna", 1)], printings: [
    printed("gaya", 9),
  ]))
  _ = sample.complaints.update(1, it => it.deadlines = [due("gaya", 3, -1), due("patna", 1, 0)])
  sample.burials.insert((1, 0), Burial { printing: printed("gaya", 9), bureau_id: "gaya" })
  sample.burials.insert((1, 1), Burial {
    printing: printed("gaya", 8),
    bureau_id: "gaya",
    strike: strike_by("ravi"),
  })

  sample.complaints.insert(9, complaint_with([ran("gaya", 3)], wordings: []))
  sample.readers.insert(1, reader_of("gaya"))
  sample.history.insert((1, 0), event_by("ravi"))
  sample
}

fn due(edition_id: Str, page: Page, days_ahead: Int) -> Deadline {
  Deadline {
    appearance: ran(edition_id, page),
    day: today.plus_days(days_ahead) else never,
    version: 1,
  }
}

fn strike_by(user_id: Str) -> Strike { Strike { by: user_id, reason: "Why" } }

fn edition_at(bureau_id: Str, name: Str = "New") -> Edition {
  Edition { name, bureau_id, corrections_page: CorrectionsPage { at_first: 6 } }
}

fn reader_of(bureau_id: Str, name: Str = "Asha") -> Private<Reader> {
  Private(bureau_id, Reader { name, contact: "" })
}

fn event_by(user_id: Str) -> Event {
  Event { by: user_id, at: Moment.epoch(), deed: :passed_on(ran("gaya", 3)) }
}

// Meera is an editor, and everyone else is bureau staff.
fn is_allowed(user_id: Str, make_edit: fn(edit State)) -> Bool {
  role: Role = if user_id == "meera" { :editor } else { :bureau }
  before = sample_state()
  now = time.parse("2027-03-05T09:00:00Z") else never
  var after = copy before, tx = saved_state.fake_tx(user_id, now, role.rank())
  make_edit(edit after)
  saved_state.run_rules(before, after, edit tx)
  tx.broken_rule is none
}

// Edits a complaint, and writes that in its history, with whatever the edit took away.
fn may_edit(user_id: Str, number: Int = 1, make_edit: fn(edit Complaint)) -> Bool {
  was = sample_state().complaint(number)
  var now = copy was
  make_edit(edit now)
  deed: Deed = if was.appearances.first_where(it => not now.appearances.has(it)) is some(gone) {
    :unlisted(gone, "Why")
  } else if was.printings.first_where(it => not now.printings.has(it)) is some(gone) {
    :struck_out(gone, "Why")
  } else {
    :amended(was.report)
  }

  may_edit_as(user_id, deed, number, make_edit)
}

fn may_edit_as(user_id: Str, deed: Deed, number: Int = 1, make_edit: fn(edit Complaint)) -> Bool {
  is_allowed(user_id, db => {
    _ = db.complaints.update(number, make_edit)
    db.history.insert((number, db.history.count_under(number)), Event { ..event_by(user_id), deed })
  })
}

// Meera approves these words today.
fn approved(text: Str) -> Wording { Wording { ..worded(text), approved_on: today } }

fn may_add(user_id: Str, complaint: Complaint) -> Bool {
  is_allowed(user_id, db => {
    db.complaints.insert(2, complaint)
    db.readers.insert(2, reader_of("gaya"))
    db.history.insert((2, 0), event_by(user_id))
  })
}

fn is_only_for_editors(make_edit: fn(edit State)) -> Bool {
  is_allowed("meera", make_edit) and not is_allowed("ravi", make_edit)
}

test "only an editor can set someone else's name" {
  expect is_allowed("ravi", db => db.names.put("ravi", "Ravi"))
  expect is_only_for_editors(db => db.names.put("sunita", "Sunita"))
}

test "only an editor sends or withdraws an invitation, and sends it in their own name" {
  expect is_allowed("meera", db => db.inviters.put(each("anil", "bina"), "meera"))
  expect not is_allowed(each("meera", "ravi"), db => db.inviters.put("bina", "ravi"))
  expect is_only_for_editors(db => db.inviters.remove("anil"))
}

test "only an editor sets up the paper" {
  expect is_only_for_editors(db => db.bureaus.put("ara", Bureau { name: "Ara" }))
  expect is_only_for_editors(db => _ = db.editions.update("gaya", it => it.hand_to("patna", today)))
  expect is_only_for_editors(db => db.postings.put("ravi", "patna"))
}

test "only an editor enters or removes a day with no paper" {
  holi = Date.of(2027, 3, 22) else never
  expect is_only_for_editors(db => db.no_paper_days.put(holi.with_day(each(22, 23)), "Flood"))
  expect is_only_for_editors(db => db.no_paper_days.remove(holi))
}

fn may_change_patnas_page(make_edit: fn(edit CorrectionsPage)) -> Bool {
  is_allowed(
    "meera",
    db => _ = db.editions.update("patna", it => make_edit(edit it.corrections_page)),
  )
}

test "once a day has begun, no edition's corrections page for it changes" {
  days_ahead = each(-365, -1, 0, 1, 365)
  move = Move { since: today.plus_days(days_ahead) else never, page: 9 }
  expect may_change_patnas_page(it => it.move(move)) == (days_ahead > 0)
  expect not may_change_patnas_page(it => it.at_first = 9)
  expect not may_change_patnas_page(it => it.moves.clear())
  expect is_allowed("meera", db => _ = db.editions.update("patna", it => it.name = "Patna City"))
}

test "once a day has ended, no edition's bureau for it changes" {
  days_ahead = each(-1, 0)
  day = today.plus_days(days_ahead) else never
  expect is_allowed("meera", db => _ = db.editions.update("gaya", it => it.hand_to("patna", day)))
    == (days_ahead == 0)
  expect not is_allowed("meera", db => _ = db.editions.update("gaya", it => it.bureau_id = "patna"))
  backdated = Handover { day, bureau_id: "patna" }
  expect not is_allowed(
    "meera",
    db => _ = db.editions.update("gaya", it => it.handovers.push(backdated)),
  )
}

test "once a day has ended, its deadlines never change, and only an editor moves the others" {
  expect may_edit("meera", it => it.deadlines[1] = due("patna", 1, 1))
  expect may_edit("meera", it => it.deadlines.truncate(1))
  expect not may_edit("sunita", it => it.deadlines[1] = due("patna", 1, 1))
  expect not may_edit("meera", it => it.deadlines.clear())
  expect not may_edit("meera", it => it.deadlines[0] = each(due("gaya", 3, 1), due("gaya", 4, -1)))
  expect not may_edit("meera", it => it.deadlines[1] = due("patna", 1, -1))
}

test "no deadline is earlier than the first paper that could meet it" {
  days_ahead = each(0, 1)
  expect (days_ahead == 1) == may_edit("meera", it => {
    it.wordings.push(approved("Second"))
    it.deadlines[1] = Deadline { ..due("patna", 1, days_ahead), version: 2 }
  })

  expect (days_ahead == 1) == may_edit("meera", it => {
    it.appearances.push(ran("gaya", 1, day: 5))
    it.deadlines.push(Deadline { ..due("gaya", 1, days_ahead), appearance: ran("gaya", 1, day: 5) })
  })
}

test "a burial stays against the bureau that recorded it, and can only be struck out" {
  expect is_allowed("ravi", db => db.add_burial(1, printed("gaya", 7), "gaya"))
  expect not is_allowed("ravi", db => db.add_burial(1, printed("gaya", 7), "patna"))
  expect is_allowed("meera", db => db.strike_burial(1, printed("gaya", 9), strike_by("meera")))
  expect not is_allowed("meera", db => db.strike_burial(1, printed("gaya", 9), strike_by("ravi")))
  expect not is_allowed("meera", db => db.burials.remove((1, each(0, 1))))
  expect not is_allowed("meera", db => _ = db.burials.update((1, 0), it => it.bureau_id = "patna"))
  expect not is_allowed(
    "meera",
    db => _ = db.burials.update((1, 1), it => it.strike = each(none, some(strike_by("meera")))),
  )
}

test "no bureau or edition is deleted, and an edition's or a person's bureau exists" {
  expect not is_allowed("meera", db => db.bureaus.remove("gaya"))
  expect not is_allowed("meera", db => db.editions.remove("gaya"))
  expect not is_allowed(
    "meera",
    db => _ = db.editions.update("gaya", it => it.hand_to("nowhere", today)),
  )
  expect not is_allowed("meera", db => db.postings.put("ravi", "nowhere"))
}

test "a bureau writes only its own readers' complaints" {
  from_gaya = complaint_with([ran("patna", 1)], wordings: [])
  expect may_add("ravi", from_gaya) and not may_add(each("sunita", "unposted"), from_gaya)
  expect may_edit("ravi", it => it.report.headline = "Exam")
  expect not may_edit("sunita", it => it.report.headline = "Exam")
  expect not may_edit(each("ravi", "sunita"), it => it.report.bureau_id = "patna")

  expect is_allowed("ravi", db => db.readers.put(1, reader_of("gaya", "Usha")))
  expect not is_allowed("sunita", db => db.readers.put(1, reader_of(each("gaya", "patna"), "Usha")))
}

test "a complaint and its reader stay with the bureau that took it" {
  expect may_add("meera", complaint_with([ran("gaya", 3)], wordings: []))
  expect not may_edit("meera", it => it.report.bureau_id = each(some("patna"), none))
  expect not is_allowed("meera", db => db.readers.put(1, reader_of(each("patna", ""))))
  expect not is_allowed("meera", db => db.readers.remove(1))
  expect not is_allowed("meera", db => {
    db.complaints.insert(2, complaint_with([ran("gaya", 3)], wordings: []))
    db.history.insert((2, 0), event_by("meera"))
  })
}

fn is_a_ruling(make_edit: fn(edit Complaint)) -> Bool {
  may_edit("meera", 9, make_edit) and not may_edit("ravi", 9, make_edit)
}

test "only an editor rules on a complaint" {
  expect is_a_ruling(it => it.appearances = [ran("gaya", 9)])
  expect is_a_ruling(it => it.handling = :dismissed("No error"))
  expect is_a_ruling(it => it.handling = :joined(1))
  expect may_edit("meera", 9, it => it.wordings.push(approved("Second")))
  by_ravi = Wording { ..approved("First"), approved_by: "ravi" }
  expect not may_edit("ravi", 9, it => it.wordings.push(by_ravi))
  expect not may_add("ravi", Complaint { ..complaint_with([ran("gaya", 3)]), wordings: [by_ravi] })
  expect not may_add("ravi", complaint_with([ran("gaya", 3), ran("patna", 1)], wordings: []))
}

test "an approved wording is never rewritten" {
  expect not may_edit("meera", it => it.wordings[0].text = "Second")
  expect not may_edit("meera", it => it.wordings.clear())
}

test "a wording is saved with who approved it, and the day" {
  expect may_edit("meera", it => it.wordings.push(approved("Second")))
  expect not may_edit("meera", it => it.wordings.push(worded("Dated three days ago")))
  in_his_name = Wording { ..approved("Second"), approved_by: "ravi" }
  expect not may_edit("meera", it => it.wordings.push(in_his_name))
}

test "a bureau records printings only for its own editions" {
  expect may_edit("ravi", it => it.printings.push(printed("gaya", 1)))
  expect not may_edit(
    each("sunita", "meera", "unposted"),
    it => it.printings.push(printed("gaya", 1)),
  )
  expect not may_edit(each("sunita", "meera"), it => it.printings[0].page = 1)
}

test "only its own bureau or an editor strikes out a printing" {
  expect may_edit(each("ravi", "meera"), it => it.printings.clear())
  expect not may_edit(each("sunita", "unposted"), it => it.printings.clear())
}

test "a printing has a possible date, and its day's corrections page" {
  expect may_edit("ravi", it => it.printings.push(printed("gaya", 1, day: each(3, 5))))
  expect not may_edit("ravi", it => it.printings.push(printed("gaya", 1, day: each(1, 2, 6))))
  expect not may_edit("ravi", it => it.printings.push(printed("gaya", 1, version: 2)))
  expect not may_edit("ravi", it => it.printings[0].corrections_page = 9)
}

test "a printing that was saved on its wording's own day still counts, and allows a note" {
  var saved = sample_state()
  saved.complaints.put(1, complaint_with([ran("gaya", 3)], printings: [printed("gaya", 2, day: 2)]))
  var noted = copy saved, tx = saved_state.fake_tx("ravi", today.start_of_day())
  intake.add_note(edit noted, edit tx, 1, "The reader has been told.")
  saved_state.run_rules(saved, noted, edit tx)
  expect tx.broken_rule is none and noted.complaint(1).stage() is :resolved
}

// Whether an editor may add `main` as complaint 2, and join another to it.
fn may_join_to(main: Complaint, duplicate: Int = 1) -> Bool {
  is_allowed("meera", db => {
    db.complaints.insert(2, Complaint {
      ..main,
      wordings: main.wordings.map(it => approved(it.text)),
    })

    db.readers.insert(2, reader_of("gaya"))
    _ = db.complaints.update(duplicate, it => it.handling = :joined(2))
    for key in [(duplicate, 1), (2, 0)] { db.history.insert(key, event_by("meera")) }
  })
}

test "joining a duplicate never lets an edition off" {
  both = [ran("gaya", 3), ran("patna", 1)]
  expect may_join_to(complaint_with(both))
  expect not may_join_to(complaint_with([ran("gaya", 3), ran("patna", 2)]))
  expect not may_join_to(complaint_with(both, wordings: []))
  expect not may_join_to(Complaint { ..complaint_with(both), handling: :joined(1) })
  expect not may_edit("meera", it => it.handling = :joined(each(1, 7)))

  unworded = complaint_with(both, wordings: [])
  expect may_join_to(unworded, 9)
  expect not may_join_to(Complaint { ..unworded, handling: :dismissed("No error") }, 9)
}

// Complaint i is joined to `mains[i]`, or is active if that's none.
fn state_with_joins(mains: [Int?]) -> State {
  var db = State {}
  for number, main in mains {
    handling: Handling = if main is some(other) { :joined(other) } else { :active }
    db.complaints.insert(number, Complaint { ..complaint_with([ran("gaya", 3)]), handling })
  }

  db
}

test "a join never names the complaint itself or one that's missing, or forms a circle" {
  expect state_with_joins([]).has_no_circle() and state_with_joins([1, 2, 3, none]).has_no_circle()
  expect not state_with_joins([0]).has_no_circle()
  expect not state_with_joins([none, 2, 3, 1]).has_no_circle()
  expect not state_with_joins([none, 7]).has_no_circle()
}

test "for any joins among five complaints, the walks agree with following them by hand" {
  for code in 0..6.pow(5) {
    mains = List.filled_by(5, i => Five.of(code / 6.pow(i) % 6).map(it => Int(it)))
    chains = List.filled_by(5, number => chain_from(mains, number))
    db = state_with_joins(mains)
    expect db.has_no_circle() == chains.all(chain => chain.size <= 5)
    if not db.has_no_circle() { continue }

    for number in 0..5 {
      expect db.main_of(number) == chains[number].last()
      expect db.chain_above(number) == chains[number][1..]
      expect db.duplicates_of(number) == chains.filter(it => it[1..].has(number)).map(it => it[0])
    }
  }
}

type Five = Int where 0 <= it < 5

// It's cut off at six, which only a circle can reach.
fn chain_from(mains: [Int?], number: Int) -> List<Int> {
  var chain: List<Int> = [number]
  while chain.size < 6 and mains[chain[chain.size - 1]] is some(main) { chain.push(main) }
  chain
}

test "a complaint that has a wording isn't turned down" {
  expect not may_edit("meera", it => it.handling = :dismissed("No error"))
}

test "no complaint is deleted, or changed without a line of history" {
  expect not is_allowed("meera", db => _ = db.complaints.update(1, it => it.report.problem = "?"))
  expect not is_allowed("meera", db => _ = db.complaints.update(9, it => it.handling = :joined(1)))
  expect not is_allowed("meera", db => {
    db.complaints.remove(1)
    db.history.insert((1, 1), event_by("meera"))
  })
}

test "history is never altered, or put in another's name" {
  expect not is_allowed("meera", db => db.history.put((1, 0), event_by("meera")))
  expect not is_allowed("meera", db => db.history.remove((1, 0)))
  expect not is_allowed("meera", db => db.history.put((1, 1), event_by("ravi")))
}

test "the history keeps earlier words, and why an appearance or a printing was taken off" {
  was = sample_state().complaint(1)
  (gaya, patna, printing) = (was.appearances[0], was.appearances[1], was.printings[0])
  expect may_edit_as("meera", :unlisted(patna, "Why"), it => it.appearances = [gaya])
  expect not may_edit_as(
    "meera",
    each(Deed.reopened, :unlisted(gaya, "Why")),
    it => it.appearances = [gaya],
  )

  expect may_edit_as("meera", :struck_out(printing, "Why"), it => it.printings.clear())
  expect not may_edit_as(
    "meera",
    :struck_out(printed("gaya", 1), "Why"),
    it => it.printings.clear(),
  )

  changed = Report { ..was.report, problem: "Nothing" }
  expect may_edit_as("meera", :amended(was.report), it => it.report = changed)
  expect not may_edit_as("meera", :amended(changed), it => it.report = changed)
}

test "a story ran only in editions that exist" {
  expect not may_edit("meera", it => it.appearances.push(ran("nowhere", 1)))
}
