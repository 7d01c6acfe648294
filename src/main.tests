// Scenes run the real main on a simulated network, disk and clock.
import calls { Seen }
import tasks
import test_tabs { css }
import server/scenarios { kill, move_clock, start, wait }
import ./account { signed_in }
import ./appearances { EditionPage }
import ./helpers {
  Paper, bridge_story, file, march, ran_in, record, recording, small_paper, standings,
}
import ./no_paper { NoPaperDay }
import ./people { invited }
import ./printings { Run }
import ./rulings
import ./desk
import ./records

// Starts the server and runs a scene. Put any settings that the server needs here, as in "LIMIT=5".
pub fn play(scene: fn()) { play_from([], scene) }

// The same, on a disk that starts with these files.
pub fn play_from(files: [(Str, [u8])], scene: fn()) {
  settings: [Str] = [
    "ADMIN_EMAIL=admin@example.com",
    "ADMIN_PASSWORD=a-password",
    "SMTP={scenarios.mail_relay_address("smtp")}",
    "MAIL_FROM=app@example.com",
    "SITE_URL=https://app.example",
  ]

  scenarios.run(main, settings: settings, files: files, scene)
}

// ## Between people, and when things go wrong

const on_page_1 = Run { date: march(2), page: 1, version: 1 }

// Moving the clock is quicker than waiting a day, so a simulation has time for more orders.
fn story_to_race(paper: Paper) -> Int {
  number = helpers.worded_bridge_story(paper)
  move_clock(24h)
  number
}

test "three editions' printings at once all count, and two colleagues' count once" with scenarios {
  play(() => {
    simulate(only: [], () => {
      paper = small_paper()
      (number, (colleague, _)) = (story_to_race(paper), invited("Kiran", bureau_id: paper.magadh))
      senders = [
        (paper.ravi, paper.gaya),
        (colleague, paper.gaya),
        (paper.ravi, paper.nawada),
        (paper.sunita, paper.patna),
      ]

      printings = senders.map(((client, id)) => recording(client, number, id, on_page_1))
      replies = tasks.map_index(4, i => senders[i].0.post_call(printings[i]))
      expect replies.count(reply => reply.status() == 200) == 3
      expect replies.count(reply => reply.contains("is recorded already")) == 1
      expect file(paper.meera, number).stage is :resolved
    })
  })
}

test "a revision that races the last printing never leaves it resolved" with scenarios {
  play(() => {
    simulate(only: [], () => {
      paper = small_paper()
      number = story_to_race(paper)
      for id in [paper.gaya, paper.nawada] { record(paper.ravi, number, id, 1) }
      revising = Server.rulings.approve(Seen.of(file(paper.meera, number).basis), "New words", 3)
      printing = recording(paper.sunita, number, paper.patna, on_page_1)
      sends = [(paper.meera, revising), (paper.sunita, printing)]
      replies = tasks.map_index(2, i => sends[i].0.post_call(sends[i].1))
      patna = if replies[1].status() == 200 { "Patna old_wording" } else { "Patna owed" }
      expect standings(paper, number) == ["Gaya old_wording", "Nawada old_wording", patna]
    })
  })
}

test "a listing that races a printing never makes it a burial" with scenarios {
  play(() => {
    simulate(only: [], () => {
      paper = small_paper()
      number = story_to_race(paper)
      printing =
        recording(paper.ravi, number, paper.gaya, Run { date: march(2), page: 3, version: 1 })

      listing = Server.appearances.list(number, helpers.february(28), [
        EditionPage { edition_id: paper.gaya, page: 1 },
      ])
      sends = [(paper.ravi, printing), (paper.meera, listing)]
      replies = tasks.map_index(2, i => sends[i].0.post_call(sends[i].1))
      is_saved = replies[0].status() == 200
      expect replies[1].status() == 200 and (is_saved or replies[0].contains("advice has changed"))
      expect file(paper.ravi, number).editions[0].printings.is_empty() == not is_saved
      expect paper.meera.send(Server.records.bureaus(none)).bureaus.all(it => it.burials == 0)
    })
  })
}

test "a burial that races a change of bureau goes to the bureau that recorded it" with scenarios {
  play(() => {
    simulate(only: [], () => {
      paper = small_paper()
      number = story_to_race(paper)
      burying = Server.printings.record(number, paper.gaya, Seen.of(1), :too_far_back(9), Run {
        date: march(2),
        page: 9,
        version: 1,
      })

      taken = tasks.map_index(4, i => match i {
        0 => paper.ravi.post_call(burying).status() == 200
        1 => paper.sunita.post_call(burying).status() == 200
        2 => {
          helpers.hand_over(paper.meera, paper.gaya, paper.capital)
          true
        }
        else => {
          helpers.extend(paper.meera, number, paper.gaya, march(9))
          true
        }
      })

      burials = paper.meera.send(Server.records.bureaus(none)).bureaus.map(it => it.burials)
      expect burials == [taken[1], taken[0]].map(it => if it { 1 } else { 0 })
        and burials.sum() <= 1
      expect helpers.deadlines(paper, number) == ["Gaya 9/3", "Nawada 4/3", "Patna 4/3"]
    })
  })
}

test "days that are entered and removed during an approval move its deadlines, in any order"
    with scenarios {
  play(() => {
    simulate(only: [], () => {
      paper = small_paper()
      (number, admin) =
        (helpers.pass_on(paper.ravi, "Bridge", ran_in(paper.gaya, 3)), signed_in("admin"))
      helpers.enter_day(admin, march(6))
      sends = [
        (paper.meera, Server.rulings.approve(Seen.of(file(paper.meera, number).basis), "Words", 3)),
        (paper.meera, Server.no_paper.enter(march(4), "Holi")),
        (admin, Server.no_paper.enter(march(4), "Holi")),
        (admin, Server.no_paper.enter(march(5), "Holi")),
        (
          admin,
          Server.no_paper.remove(Seen.of(NoPaperDay { date: march(6), name: "Press holiday" })),
        ),
      ]

      replies = tasks.map_index(5, i => sends[i].0.post_call(sends[i].1))
      expect replies.count(reply => reply.status() == 200) == 4
      expect replies.count(reply => reply.contains("is already a day with no paper")) == 1
      expect helpers.deadlines(paper, number) == ["Gaya 6/3"]
    })
  })
}

test "bureaus that pass on complaints at once each get a number of their own" with scenarios {
  play(() => {
    simulate(only: [], () => {
      paper = small_paper()
      senders = [paper.ravi, paper.sunita, paper.meera]
      numbers = tasks.map_index(3, i => helpers.pass_on(senders[i], "{i}", ran_in(paper.gaya, 1)))
      expect numbers.map(number => file(paper.meera, number).letter.headline) == ["0", "1", "2"]
    })
  })
}

test "a printing is saved once, even if the server crashes or its disk fails" with scenarios {
  play(() => {
    paper = small_paper()
    number = bridge_story(paper)
    same_call = paper.sunita.with_header("idempotency-key", "first-printing")
    printing = recording(paper.sunita, number, paper.patna, on_page_1)
    _ = simulate(() => same_call.post_call(printing))
    same_call.send(printing)
    expect file(paper.meera, number).history.count(it => it.what.starts_with("recorded")) == 1
  })
}

test "a complaint is passed on once, whatever the network does" with scenarios, test_tabs {
  play(() => {
    paper = small_paper()
    tab = paper.ravi.open_tab("/new-complaint")
    tab.type("Headline, as printed", "Bridge")
    tab.type("Page", "3")
    tab.type("What the reader says is wrong", "The cost.")
    tab.set_network(each(:lost_request(1), :lost_reply(1), :repeat(5s)))
    tab.click("Pass it on")
    wait(45s)
    expect tab.address() == "/complaints/1"
    expect file(paper.ravi, 2) fails e and e.message == "There's no complaint #2."
  })
}

test "every desk is as it was after a restart" with scenarios {
  play(() => {
    paper = helpers.busy_paper()
    people = [paper.meera, paper.ravi, paper.sunita]
    before = people.map(person => person.send(Server.desk.mine()))
    kill()
    start([])
    expect people.map(person => person.send(Server.desk.mine())) == before
  })
}

test "someone who changes bureau with a form open is refused for their old one"
    with scenarios, test_tabs {
  play(() => {
    paper = small_paper()
    (number, (kiran, id)) = (bridge_story(paper), invited("Kiran", bureau_id: paper.magadh))
    tab = kiran.open_tab("/complaints/1")
    tab.click("Record #1 in Gaya")
    tab.type("Page", "1")
    posting = calls.Edit.of(some(paper.magadh), some(paper.capital))
    _ = paper.meera.send(Server.people.post(id, posting))
    tab.click("Record it")
    expect tab.has_text(css("dialog"), "Only Magadh bureau can record a printing for Gaya.")
    expect standings(paper, number)[0] == "Gaya owed" and file(kiran, number).letter.reader is none
  })
}
