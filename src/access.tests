import calls { Seen }
import server/access_test { Customer }
import server/request_search
import server/scenarios { TestClient, anonymous }
import server/two_worlds
import ./account { signed_in }
import ./helpers { approve, details, file, join, pass_on, ran_in, record, small_paper }
import ./main { play }
import ./people { invited }
import ./intake
import ./setup
import ./rulings
import ./duplicates
import ./appearances
import ./printings

// Everyone works on the same complaints, so this tests only what each role is refused. It finds
// each export by itself.
test "each role is refused what isn't for it" with scenarios {
  set_time_limit(5m)
  access_test.run(play, set_up_users, [:shared("/*")])
}

test "no request breaks a rule, or gets a 500" (seed: request_search.Seed) with scenarios {
  set_time_limit(5m)
  request_search.run(play, seed, set_up_users, except: ["POST /_calls/account/join"])
}

// Each of the next two plays a scene twice, changing only a secret, and fails if any route then
// sends an outsider something different.
test "only editors can tell what a colleague's email address is" with scenarios {
  set_time_limit(5m)
  two_worlds.run(play, worlds => {
    paper = small_paper()
    _ = worlds.secretly_either(
      owner: paper.meera,
      outsiders: [paper.ravi, anonymous()],
      () => paper.meera.post_call(Server.people.invite("Ann", "ann@example.com", :bureau)),
      () => paper.meera.post_call(Server.people.invite("Ann", "amy@example.com", :bureau)),
    )
  })
}

test "another bureau can't tell how to reach a reader, even for its own edition" with scenarios {
  set_time_limit(5m)
  two_worlds.run(play, worlds => {
    paper = small_paper()
    seen = ran_in(paper.patna, 3)
    _ = worlds.secretly_either(
      owner: paper.ravi,
      outsiders: [paper.sunita, anonymous()],
      () => paper.ravi.post_call(Server.intake.pass_on(details("Bridge", "98350 11111"), seen)),
      () => paper.ravi.post_call(Server.intake.pass_on(details("Bridge", "98350 22222"), seen)),
    )
  })
}

// Each of these lists what a role may use after `except`, so that a route that's added later is
// refused too.
const only_for_admins = """
  /_calls/people/* except /_calls/people/list /_calls/people/invite /_calls/people/withdraw
  /_calls/people/set_disabled /_calls/people/post
  """

const open_to_all = "/_calls/account/* /_calls/desk/mine /_calls/reset/* /_calls/session /_calls/sign_out /_calls/live"

const open_to_bureaus =
  "/_calls/board/* /_calls/intake/* /_calls/files/* /_calls/printings/* /_calls/register/*"

// This is called for each of two bureaus, on one server.
fn set_up_users(name: Str) -> Customer {
  admin = signed_in("admin")
  bureau_id = admin.send(Server.setup.add_bureau(name))
  edition_id = admin.send(Server.setup.add_edition(bureau_id, name, 2))
  (reporter, _) = invited(name, bureau_id: bureau_id)
  ((editor, _), (unposted, _)) = (invited("editor-{name}", :editor), invited("new-{name}"))
  (leaver, leaver_id) = invited("left-{name}", :editor)
  admin.send(Server.people.set_disabled(leaver_id, true))
  take_every_step(editor, reporter, edition_id)

  Customer {
    people: [copy reporter],
    staff: [admin, copy editor],
    staff_only: ["/_calls/people/*", "/_calls/setup/*"],
    refused: [
      (leaver, "/_calls/* except {open_to_all}"),
      (unposted, "/_calls/* except {open_to_all}"),
      (reporter, "/_calls/* except {open_to_all} {open_to_bureaus}"),
      (editor, only_for_admins),
    ],
  }
}

// The search replays these calls as other people, in other orders and with other values.
fn take_every_step(editor: TestClient, reporter: TestClient, edition_id: Str) {
  main = pass_on(reporter, "Bridge", ran_in(edition_id, 3))
  duplicate = pass_on(reporter, "Bridge cost", ran_in(edition_id, 4))
  editor.send(Server.rulings.dismiss(Seen.of(file(editor, duplicate).basis), "No error."))
  editor.send(Server.rulings.reopen(duplicate))
  join(editor, duplicate, main)
  editor.send(Server.duplicates.separate(duplicate, main))
  editor.send(Server.appearances.unlist(main, ran_in(edition_id, 4), "It didn't run."))
  approve(editor, main)
  for page in [8, 9] { record(reporter, main, edition_id, page) }
  printing = copy file(reporter, main).editions[0].printings[0].printing
  reporter.send(Server.printings.strike_out(main, printing, "It was page 9."))
}
