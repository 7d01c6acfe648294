import test_tabs { css }
import server/scenarios { wait }
import ./account { signed_in }
import ./helpers {
  Paper, approve, bridge_paper, deadlines, entries_of, file, march, on_march, pass_on, ran_in,
  record, small_paper, standings, tallies, wait_until, worded_bridge_story,
}
import ./printings
import ./main { play }

test "an editor adds bureaus and renames one, but can't repeat a name" with scenarios, test_tabs {
  play(() => {
    tab = signed_in("admin").open_tab("/bureaus")
    expect tab.has_text(css(".empty"), "There are no bureaus yet.")
    for name in ["Patna", "Gya", " patna"] {
      tab.click("New bureau")
      tab.type("Name", name)
      tab.click("Add bureau")
    }

    expect tab.is_visible("There's already a bureau with that name.")
    tab.click("Cancel")
    tab.click("Rename Gya")
    tab.type("Name", "Gaya")
    tab.click("Save")
    expect tab.texts(css("article h2")) == ["Gaya", "Patna"]
  })
}

test "an editor adds an edition, moves its corrections page, and hands it to another bureau"
    with scenarios, test_tabs {
  play(() => {
    admin = signed_in("admin")
    for name in ["Gaya", "Patna"] { _ = admin.send(Server.setup.add_bureau(name)) }
    tab = admin.open_tab("/bureaus")
    tab.click("Add an edition to Gaya")
    tab.type("Name", "Jehanabad")
    tab.type("Corrections page, if it has one", "0")
    tab.click("Add edition")
    expect tab.is_visible("Enter a page from 1 to 99.")
    tab.type("Corrections page, if it has one", "4")
    tab.click("Add edition")

    tab.click("Change Jehanabad")
    tab.click("Move corrections page")
    tab.type("New page, or blank for none", "6")
    tab.type("From the paper of", "2027-03-08")
    tab.click("Move page")
    expect tab.texts(css("li small"))
      == ["Corrections on page 4", "Corrections on page 6 from 8 Mar 2027"]

    tab.click("Change Jehanabad")
    tab.click("Edit name or bureau")
    tab.type("Bureau", "Patna")
    tab.click("Save")
    expect tab.has_text(css("article", showing: "Patna"), "Jehanabad")
    expect tab.has_text(css("article", showing: "Gaya"), "It has no editions yet.")
  })
}

test "an edition needs a real bureau and a name of its own" with scenarios {
  play(() => {
    admin = signed_in("admin")
    gaya = admin.send(Server.setup.add_bureau("Gaya"))
    _ = admin.send(Server.setup.add_edition(gaya, "Nawada", none))
    expect admin.send(Server.setup.add_edition(gaya, "NAWADA", none)) fails e
      and e.message == "There's already an edition with that name."
    expect admin.send(Server.setup.add_edition("nowhere", "Ara", none)) fails e
      and e.message == "There's no such bureau."
  })
}

test "a corrections page isn't moved from a screen that's out of date" with scenarios {
  play(() => {
    paper = small_paper()
    seen = Seen.of(CorrectionsPage { at_first: 6 })
    moving = Server.setup.move_corrections_page(paper.gaya, seen, Move { since: march(2), page: 8 })
    paper.meera.send(moving)
    expect paper.meera.send(moving) fails e and e.code == "changed_elsewhere"
  })
}

fn move_gaya_from_suggested_day(paper: Paper) {
  tab = paper.meera.open_tab("/bureaus")
  tab.click("Change Gaya")
  tab.click("Move corrections page")
  tab.type("New page, or blank for none", "8")
  tab.click("Move page")
}

test "a bureau that printed where it was told isn't blamed when the page moves that afternoon"
    with scenarios, test_tabs {
  play(() => {
    paper = small_paper()
    number = worded_bridge_story(paper)
    expect file(paper.ravi, number).editions[0].next_corrections_page == 6
    wait(24h)
    move_gaya_from_suggested_day(paper)
    record(paper.ravi, number, paper.gaya, 6, march(2))
    expect standings(paper, number).has("Gaya corrected")
  })
}

// A scene starts at 14:30 in India, so these fall on each side of its midnight, and of UTC's.
test "at any hour, the suggested move starts with the first paper that hasn't come out"
    with scenarios, test_tabs {
  (later, today) = each((0h, 1), (9h, 1), (10h, 2), (16h, 2))
  play(() => {
    paper = small_paper()
    number = worded_bridge_story(paper)
    wait(later)
    move_gaya_from_suggested_day(paper)
    pages = file(paper.ravi, number).editions[0].yardstick.corrections_page
    expect pages.on(march(today)) == 6 and pages.on(march(today + 1)) == 8
  })
}

test "a burial can't be made to count by moving the corrections page afterwards"
    with scenarios, test_tabs {
  play(() => {
    paper = small_paper()
    number = pass_on(paper.ravi, "Bridge", ran_in(paper.gaya, 3))
    approve(paper.meera, number)
    wait(24h)
    record(paper.ravi, number, paper.gaya, 9)

    tab = paper.meera.open_tab("/bureaus")
    tab.click("Change Gaya")
    tab.click("Move corrections page")
    tab.type("New page, or blank for none", "9")
    for since in ["2026-03-02", "2027-03-01", "2027-03-02"] {
      tab.type("From the paper of", since)
      tab.click("Move page")
      expect tab.is_visible("A move has to start with tomorrow's paper, or a later one.")
      expect tab.attribute("From the paper of", "aria-invalid") == "true"
    }

    tab.type("From the paper of", "2027-03-03")
    tab.click("Move page")
    expect tab.is_visible("Corrections on page 9 from 3 Mar 2027")
    tab.close()

    buried = copy file(paper.ravi, number).editions[0].printings[0].printing
    paper.ravi.send(Server.printings.strike_out(number, buried, "To try again."))
    record(paper.ravi, number, paper.gaya, 9)
    expect standings(paper, number) == ["Gaya buried"]

    wait(24h)
    record(paper.ravi, number, paper.gaya, 9, march(3))
    expect file(paper.meera, number).stage is :resolved
  })
}

test "not even an admin can move a day's page once it has begun in India" with scenarios {
  play(() => {
    (paper, admin) = (small_paper(), signed_in("admin"))
    first = Move { since: march(2), page: 8 }
    wait_until(march(1), "23:59")
    unmoved = Seen.of(CorrectionsPage { at_first: 6 })
    admin.send(Server.setup.move_corrections_page(paper.gaya, unmoved, first))

    wait_until(march(2), "00:00")
    moved = Seen.of(CorrectionsPage { at_first: 6, moves: [first] })
    second = Move { ..first, page: 9 }
    expect admin.send(Server.setup.move_corrections_page(paper.gaya, moved, second)) fails e
      and e.field == "since"
  })
}

test "a new name shows in the record and the history, and moves no deadline" with scenarios {
  play(() => {
    paper = bridge_paper()
    Paper { meera, magadh, gaya, .. } = paper
    on_march(5)
    _ = meera.send(Server.setup.rename_bureau(magadh, Edit.of("Magadh", "South Bihar")))
    was = EditionDetails { name: "Gaya", bureau_id: magadh }
    renaming = Edit.of(was, EditionDetails { ..was, name: "Sherghati" })
    _ = meera.send(Server.setup.edit_edition(gaya, renaming))

    expect tallies(paper) == ["Capital 0, 1, 0", "South Bihar 0, 2, 0"]
    expect entries_of(paper, magadh) == ["4 #1 Nawada missed", "4 #1 Sherghati missed"]
    expect file(meera, 1).history[0].what
      == "passed it on. The reader saw it in Sherghati, page 3, 27 Feb 2027"
    expect deadlines(paper, 1) == ["Nawada 4/3 +1", "Patna 4/3 +1", "Sherghati 4/3 +1"]
  })
}
