import calls { Edit }
import server/access_test { Customer }
import server/request_search
import server/scenarios { Reply, TestClient, anonymous, wait }
import server/two_worlds
import ../share/days
import ./account { signed_in }
import ./helpers {
  approve, details, extend, file, join, pass_on, ran_in, record, small_paper, turn_down,
}
import ./main { play }
import ./people { invited, send_invitation }
import ./intake { Details, ReaderDetails }
import ./setup
import ./rulings
import ./duplicates
import ./appearances
import ./printings
import ./files
import ./records

// Everyone works on the same complaints, so this tests only what each role is refused. It finds
// each export by itself.
test "each role is refused what isn't for it" with scenarios {
  set_time_limit(5m)
  access_test.run(play, set_up_users, [:shared("/*")])
}

test "no request breaks a rule, or gets a 500" (seed: request_search.Seed) with scenarios {
  set_time_limit(5m)
  request_search.run(play, seed, set_up_users, except: ["POST /_calls/account/join"])
}

// Each of the next three plays a scene twice, changing only a secret, and fails if any route then
// sends an outsider something different.
test "only editors can tell what a colleague's email address is" with scenarios {
  set_time_limit(5m)
  two_worlds.run(play, worlds => {
    paper = small_paper()
    _ = worlds.secretly_either(
      owner: paper.meera,
      outsiders: [paper.ravi, anonymous()],
      () => paper.meera.post_call(Server.people.invite("Ann", "ann@example.com", :bureau)),
      () => paper.meera.post_call(Server.people.invite("Ann", "amy@example.com", :bureau)),
    )
  })
}

// Sunita's own edition ran the story, and her own reader's complaint is joined to it. It goes on to
// be corrected, so that it's on every screen of hers.
test "another bureau can't tell who a reader is, or how to reach them" with scenarios {
  set_time_limit(5m)
  is_from_desk = each(false, true)
  two_worlds.run(play, worlds => {
    paper = small_paper()
    (taker, seen) = (if is_from_desk { paper.meera } else { paper.ravi }, ran_in(paper.patna, 3))
    _ = worlds.secretly_either(
      owner: taker,
      outsiders: [paper.sunita, anonymous()],
      () => taker.post_call(Server.intake.pass_on(from_reader("Usha", "98350 11111"), seen)),
      () => taker.post_call(Server.intake.pass_on(from_reader("Bridget Lal", ""), seen)),
    )

    join(paper.meera, pass_on(paper.sunita, "Bridge cost", seen), 1)
    approve(paper.meera, 1)
    wait(24h)
    for page in [8, 9] { record(paper.sunita, 1, paper.patna, page) }
    printing = copy file(paper.sunita, 1).editions[0].printings[0].printing
    paper.sunita.send(Server.printings.strike_out(1, printing, "It was page 9."))
    _ = paper.sunita.send(Server.files.earlier_history(1, 2))
    _ = paper.sunita.send(Server.records.entries(paper.capital, none))
    guess_reader(paper.sunita, 1)
  })
}

// The secret is the reader that an amendment replaces, or else the one that it saves.
test "an amendment doesn't tell another bureau who a duplicate's reader was, or is" with scenarios {
  set_time_limit(5m)
  is_replaced = each(false, true)
  two_worlds.run(play, worlds => {
    paper = small_paper()
    (ravi, seen) = (paper.ravi, ran_in(paper.patna, 3))
    (main, duplicate) = (pass_on(paper.sunita, "Bridge cost", seen), pass_on(ravi, "Bridge", seen))
    join(paper.meera, duplicate, main)
    _ = worlds.secretly_either(
      owner: ravi,
      outsiders: [paper.sunita, anonymous()],
      () => change_reader(ravi, duplicate, from_reader("Usha", "98350 11111")),
      () => change_reader(ravi, duplicate, from_reader("Bridget Lal", "")),
    )

    if is_replaced {
      expect change_reader(ravi, duplicate, details("Bridge")).status() == 200
    }

    guess_reader(paper.sunita, duplicate)
  })
}

fn from_reader(name: Str, contact: Str) -> Details {
  Details { ..details("Bridge"), reader: ReaderDetails { name, contact } }
}

fn change_reader(client: TestClient, number: Int, changed: Details) -> Reply {
  reader = file(client, number).letter.reader else panic("it's their own")
  client.post_call(Server.intake.amend(number, Edit.of(Details { ..changed, reader }, changed)))
}

// This guess is right in only one of the worlds.
fn guess_reader(outsider: TestClient, number: Int) {
  guess = from_reader("Usha", "98350 11111")
  expect outsider.send(Server.intake.amend(number, Edit.of(guess, guess))) fails e
    and e.kind is :forbidden
}

// Each of these lists what a role may use after `except`, so that a route that's added later is
// refused too.
const only_for_admins = """
  /_calls/people/* except /_calls/people/list /_calls/people/invite /_calls/people/withdraw
  /_calls/people/set_disabled /_calls/people/post
  """

const open_to_all = "/_calls/account/* /_calls/desk/mine /_calls/reset/* /_calls/session /_calls/sign_out /_calls/live"

const open_to_bureaus = "/_calls/board/* /_calls/intake/* /_calls/files/* /_calls/printings/* /_calls/records/* /_calls/register/*"

// This is called for each of two bureaus, on one server.
fn set_up_users(name: Str) -> Customer {
  admin = signed_in("admin")
  bureau_id = admin.send(Server.setup.add_bureau(name))
  edition_id = admin.send(Server.setup.add_edition(bureau_id, name, 2))
  (reporter, _) = invited(name, bureau_id: bureau_id)
  ((editor, _), (unposted, _)) = (invited("editor-{name}", :editor), invited("new-{name}"))
  (leaver, leaver_id) = invited("left-{name}", :editor)
  admin.send(Server.people.set_disabled(leaver_id, true))
  editor.send(
    Server.people.withdraw(send_invitation(editor, "withdrawn-{name}", bureau_id: bureau_id).0)
  )
  take_every_step(editor, reporter, edition_id)
  month = days.date_at(Clock.now()).year_month()
  _ = reporter.send(Server.records.bureaus(month))
  _ = reporter.send(Server.records.entries(bureau_id, month))

  Customer {
    people: [copy reporter],
    staff: [admin, copy editor],
    staff_only: ["/_calls/no_paper/*", "/_calls/people/*", "/_calls/setup/*"],
    refused: [
      (leaver, "/_calls/* except {open_to_all}"),
      (unposted, "/_calls/* except {open_to_all}"),
      (reporter, "/_calls/* except {open_to_all} {open_to_bureaus}"),
      (editor, only_for_admins),
    ],
  }
}

// The search replays these calls as other people, in other orders and with other values.
fn take_every_step(editor: TestClient, reporter: TestClient, edition_id: Str) {
  main = pass_on(reporter, "Bridge", ran_in(edition_id, 3))
  duplicate = pass_on(reporter, "Bridge cost", ran_in(edition_id, 4))
  turn_down(editor, duplicate)
  editor.send(Server.rulings.reopen(duplicate))
  join(editor, duplicate, main)
  editor.send(Server.duplicates.separate(duplicate, main))
  editor.send(Server.appearances.unlist(main, ran_in(edition_id, 4), "It didn't run."))
  approve(editor, main)
  extend(editor, main, edition_id, days.date_at(Clock.now() + 240h))
  for hours in [240h, 264h] { helpers.enter_day(editor, days.date_at(Clock.now() + hours)) }
  helpers.remove_day(editor, days.date_at(Clock.now() + 264h))
  wait(24h)
  for page in [8, 9] {
    record(reporter, main, edition_id, page, days.date_at(Clock.now()))
  }

  printing = copy file(reporter, main).editions[0].printings[0].printing
  reporter.send(Server.printings.strike_out(main, printing, "It was page 9."))
}
