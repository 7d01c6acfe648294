import test_tabs { css }
import server/scenarios
import ./helpers {
  Paper, approve, bridge_paper, deadlines, entries_of, february, hand_over, join, list, march,
  on_march, overdue_count, pass_on, ran_in, ravis_desk, record, small_paper, standings, strike_out,
  tallies, unlist, wait_until, worded_bridge_story,
}
import ./board
import ./duplicates
import ./main { play }
import ./people { invited }
import ./printings { Run }
import ./setup

with scenarios

// ## Deadlines met and missed

test "a deadline is entered against whoever had the edition when its day ended" {
  play(() => {
    paper = small_paper()
    Paper { meera, magadh, capital, gaya, nawada, patna, .. } = paper
    _ = worded_bridge_story(paper)
    hand_over(meera, patna, magadh)
    wait_until(march(4), "23:59")
    hand_over(meera, nawada, capital)
    hand_over(meera, patna, capital)
    expect entries_of(paper, magadh) == [] and entries_of(paper, capital) == []
    wait_until(march(5), "00:00")
    hand_over(meera, gaya, capital)
    hand_over(meera, nawada, magadh)
    expect entries_of(paper, magadh) == ["4 #1 Gaya missed"]
    expect entries_of(paper, capital) == ["4 #1 Nawada missed", "4 #1 Patna missed"]
  })
}

test "there's no entry for a deadline that's replaced, moved, let off or joined on its last day" {
  play(() => {
    paper = small_paper()
    Paper { meera, ravi, gaya, nawada, .. } = paper
    for _ in 1..=4 { approve(meera, pass_on(ravi, "Story", ran_in(gaya, 3))) }
    list(meera, 3, ran_in(nawada, 1))
    wait_until(march(4), "23:59")
    approve(meera, 1, "Second", days: 1)
    helpers.extend(meera, 2, gaya, march(6))
    unlist(meera, 3, ran_in(gaya, 3), "It didn't run.")
    join(meera, 4, 1)
    wait_until(march(9), "10:00")
    expect entries_of(paper, paper.magadh)
      == ["4 #3 Nawada missed", "5 #1 Gaya missed", "6 #2 Gaya missed"]
  })
}

test "appearances that end together are met only if all are put right, in that day's words" {
  play(() => {
    paper = small_paper()
    Paper { meera, ravi, gaya, magadh, .. } = paper
    (first_page, second_page) = each((1, 3), (3, 1))
    number = pass_on(ravi, "Bridge", ran_in(gaya, first_page))
    list(meera, number, ran_in(gaya, second_page))
    approve(meera, number, "First", days: 1)
    wait_until(march(3), "10:00")
    record(ravi, number, gaya, 3)
    expect entries_of(paper, magadh) == ["2 #1 Gaya buried", "2 #1 Gaya missed"]
    record(ravi, number, gaya, 6)

    approve(meera, number, "Second", days: 1)
    wait_until(march(5), "10:00")
    approve(meera, number, "First", days: 1)
    wait_until(march(7), "10:00")
    expect entries_of(paper, magadh)
      == ["2 #1 Gaya buried", "2 #1 Gaya met", "4 #1 Gaya missed", "6 #1 Gaya met"]
  })
}

test "appearances that end together count once, and one that's taken off in time doesn't"
    with test_tabs {
  play(() => {
    paper = bridge_paper()
    Paper { meera, ravi, nawada, .. } = paper
    list(meera, pass_on(ravi, "Exam", ran_in(nawada, 2, february(26))), ran_in(nawada, 2))
    approve(meera, 2, days: 1)
    expect ravis_desk(paper) == [2, 1]

    on_march(3)
    expect deadlines(paper, 2) == ["Nawada 2/3 +1"] and tallies(paper)[1] == "Magadh 0, 1, 0"
    expect ravi.send(Server.board.editions()).map(it => "{it.name} {it.owed} {it.overdue}")
      == ["Gaya 1 0", "Nawada 2 1", "Patna 1 0"]
    unlist(meera, 1, ran_in(paper.patna, 1), "It didn't run.")

    on_march(5)
    expect tallies(paper) == ["Capital 0, 0, 0", "Magadh 0, 3, 0"]
    expect paper.sunita.open_tab("/record/{paper.magadh}").count(css("tbody tr")) == 3
    newcomer = invited("Nitin").0
    for address in ["/record", "/record/{paper.magadh}"] {
      tab = newcomer.open_tab(address)
      expect tab.has_text(css("h1"), "You aren't posted to a bureau yet.")
        and not tab.is_visible("Record")
    }
  })
}

test "a new wording keeps what was missed, which a paper in the old words can still meet"
    with test_tabs {
  play(() => {
    paper = bridge_paper()
    on_march(6)
    approve(paper.meera, 1, "Second", days: 2)
    expect deadlines(paper, 1) == ["Gaya 8/3", "Nawada 8/3", "Patna 8/3"]
    expect overdue_count(paper) == 0 and tallies(paper)[1] == "Magadh 0, 2, 0"

    on_march(7)
    paper.ravi.send(helpers.recording(paper.ravi, 1, paper.gaya, Run {
      date: march(3),
      page: 2,
      version: 1,
    }))

    expect tallies(paper)[1] == "Magadh 1, 1, 0"
    expect standings(paper, 1)[0] == "Gaya old_wording" and deadlines(paper, 1)[0] == "Gaya 8/3"
    strike_out(paper.ravi, 1, paper.gaya, 2)
    expect tallies(paper)[1] == "Magadh 0, 2, 0"
    on_march(9)
    expect tallies(paper)[1] == "Magadh 0, 4, 0"
  })
}

test "entries outlast a change of bureau, a removal, a join and a separation" with test_tabs {
  play(() => {
    paper = bridge_paper()
    Paper { meera, capital, gaya, nawada, patna, .. } = paper
    on_march(3)
    hand_over(meera, nawada, capital)
    on_march(5)
    expect tallies(paper) == ["Capital 0, 2, 0", "Magadh 0, 1, 0"]

    hand_over(meera, gaya, capital)
    unlist(meera, 1, ran_in(patna, 1), "It didn't run.")
    approve(meera, pass_on(paper.ravi, "Bridge cost", ran_in(gaya, 3)), days: 5)
    join(meera, 1, 2)
    expect tallies(paper) == ["Capital 0, 2, 0", "Magadh 0, 1, 0"] and overdue_count(paper) == 0
    expect deadlines(paper, 1) == [] and deadlines(paper, 2) == ["Gaya 10/3", "Nawada 10/3"]

    on_march(8)
    meera.send(Server.duplicates.separate(1, 2))
    expect deadlines(paper, 1) == ["Gaya 11/3", "Nawada 11/3"]
    expect tallies(paper) == ["Capital 0, 2, 0", "Magadh 0, 1, 0"]
  })
}

// ## Burials

test "a burial moves no deadline, and counts until it's struck out" {
  play(() => {
    paper = bridge_paper()
    on_march(2)
    record(paper.ravi, 1, paper.gaya, 9)
    expect standings(paper, 1)[0] == "Gaya buried" and deadlines(paper, 1)[0] == "Gaya 4/3"
    on_march(4)
    record(paper.ravi, 1, paper.gaya, 2, march(4))

    on_march(5)
    expect tallies(paper)[1] == "Magadh 1, 1, 1"
    expect entries_of(paper, paper.magadh)
      == ["2 #1 Gaya buried", "4 #1 Gaya met", "4 #1 Nawada missed"]
    strike_out(paper.ravi, 1, paper.gaya, 9, "Typing slip")
    expect tallies(paper)[1] == "Magadh 1, 1, 0"
    expect entries_of(paper, paper.magadh)[0] == "2 #1 Gaya struck out by Ravi: Typing slip"
  })
}

test "a burial goes by the verdict and the bureau when it was recorded, whatever follows" {
  play(() => {
    paper = small_paper()
    Paper { meera, ravi, sunita, magadh, capital, gaya, nawada, .. } = paper
    number = pass_on(ravi, "Bridge", ran_in(gaya, 3))
    list(meera, number, ran_in(nawada, 5))
    approve(meera, number, days: 14)
    wait_until(march(3), "10:00")
    hand_over(meera, gaya, capital)
    record(sunita, number, gaya, 9)
    record(ravi, number, nawada, 5)

    // Gaya's printing now counts, and Nawada's is now too far back.
    list(meera, number, ran_in(gaya, 9))
    unlist(meera, number, ran_in(gaya, 3), "It was page 9.")
    list(meera, number, ran_in(nawada, 1))
    hand_over(meera, gaya, magadh)
    approve(meera, number, "Second")
    ravi.send(helpers.recording(ravi, number, nawada, Run { date: march(3), page: 9, version: 1 }))

    join(meera, number, worded_bridge_story(paper))
    expect entries_of(paper, capital) == ["2 #1 Gaya buried"] and entries_of(paper, magadh) == []
  })
}

test "striking out marks only that printing's burial, and one recorded again is counted once" {
  play(() => {
    paper = small_paper()
    Paper { meera, ravi, magadh, gaya, .. } = paper
    (first, second) = (worded_bridge_story(paper), helpers.bridge_story(paper))
    for (number, page) in [(second, 9), (first, 9), (first, 8)] { record(ravi, number, gaya, page) }
    strike_out(ravi, first, gaya, 9)
    record(ravi, first, gaya, 9)
    strike_out(meera, first, gaya, 9, "Not in my copy")
    record(ravi, first, gaya, 9)
    expect entries_of(paper, magadh) == [
      "2 #1 Gaya struck out by Ravi: Typing slip",
      "2 #1 Gaya buried",
      "2 #1 Gaya struck out by Meera: Not in my copy",
      "2 #1 Gaya buried",
      "2 #2 Gaya buried",
    ]

    expect ravi.send(Server.records.bureaus(none)).bureaus.map(it => it.burials) == [0, 3]
  })
}

// ## The screens

test "the record opens on this month, and leads to any other, to entries and to their files"
    with test_tabs {
  play(() => {
    var paper = helpers.busy_paper()
    wait_until(march(6), "10:00")
    record(paper.ravi, 1, paper.nawada, 7, march(3))
    strike_out(paper.meera, 1, paper.nawada, 7)
    wait_until(helpers.april(1), "00:00")
    paper = helpers.signed_in_again(paper)
    _ = paper.meera.send(Server.setup.add_bureau("ara"))
    tab = paper.sunita.open_tab("/")
    tab.click("Record")
    expect tab.is_visible("Record for April 2027")
    expect tab.texts(css("tbody tr")) == ["ara 0 0 0", "Capital 0 0 0", "Magadh 0 0 0"]
    tab.click("Previous month")
    expect tab.texts(css("tbody tr")) == ["ara 0 0 0", "Capital 2 1 0", "Magadh 0 3 1"]

    tab.click("Magadh")
    expect tab.is_visible("Magadh bureau, March 2027")
    expect tab.texts(css("tbody tr")) == [
      "2 Mar 2027 Bridge #1 Gaya Buried",
      "3 Mar 2027 Bridge #1 Nawada Buried Struck out by Meera Typing slip",
      "4 Mar 2027 Bridge #1 Gaya Missed",
      "4 Mar 2027 Bridge #1 Nawada Missed",
      "5 Mar 2027 Exam #2 Gaya Missed",
    ]

    tab.click("Exam")
    expect tab.address() == "/complaints/2"
    tab.back()
    for _ in 1..=2 { tab.click("Next month") }
    expect tab.is_visible("There are no entries for this month.")
    tab.click("All bureaus")
    expect tab.is_visible("Record for May 2027") and tab.address() == "/record?month=2027-05"
  })
}

test "any month can be entered, and the same month of another year is another month"
    with test_tabs {
  play(() => {
    paper = helpers.busy_paper()
    tab = paper.ravi.open_tab("/record")
    expect tab.texts(css("tbody tr")) == ["Capital 0 0 0", "Magadh 0 0 1"]
    tab.type("Month", "2026-03")
    expect tab.is_visible("Record for March 2026")
    expect tab.texts(css("tbody tr")) == ["Capital 0 0 0", "Magadh 0 0 0"]
  })
}

// ## Recording a paper long after it ran

test "a paper that ran in time can still be recorded once a late one has settled it"
    with test_tabs {
  play(() => {
    paper = small_paper()
    number = worded_bridge_story(paper)
    wait_until(march(6), "10:00")
    record(paper.ravi, number, paper.gaya, 1, march(6))
    record(paper.ravi, number, paper.nawada, 1, march(4))
    tab = paper.ravi.open_tab("/complaints/1")
    expect not tab.is_visible("Record #1 in Nawada")

    tab.click("Record #1 in Gaya")
    expect tab.has_text(css("dialog"), "Gaya missed a deadline.")
    tab.type("Date of the paper", "2027-03-03")
    tab.type("Page", "2")
    tab.click("Record it")
    expect entries_of(paper, paper.magadh) == ["4 #1 Gaya met", "4 #1 Nawada met"]
    expect not tab.is_visible("Record #1 in Gaya")
  })
}

test "a joined complaint's paper can be recorded by separating it, and joining it again" {
  play(() => {
    paper = small_paper()
    Paper { meera, ravi, magadh, gaya, .. } = paper
    number = worded_bridge_story(paper)
    wait_until(march(6), "10:00")
    main = pass_on(ravi, "Bridge cost", ran_in(gaya, 3))
    approve(meera, main, days: 14)
    join(meera, number, main)
    expect record(ravi, number, gaya, 1) fails e and e.kind is :invalid

    meera.send(Server.duplicates.separate(number, main))
    record(ravi, number, gaya, 1)
    join(meera, number, main)
    wait_until(march(12), "10:00")
    expect entries_of(paper, magadh) == ["4 #1 Gaya met", "4 #1 Nawada missed"]
  })
}

test "an unlisted edition's paper can be recorded by listing it, and taking it off again" {
  play(() => {
    paper = small_paper()
    Paper { meera, ravi, magadh, gaya, .. } = paper
    number = worded_bridge_story(paper)
    wait_until(march(6), "10:00")
    unlist(meera, number, ran_in(gaya, 3), "It closed.")
    expect record(ravi, number, gaya, 1) fails e and e.kind is :invalid

    list(meera, number, ran_in(gaya, 3))
    record(ravi, number, gaya, 1)
    unlist(meera, number, ran_in(gaya, 3), "It closed.")
    wait_until(march(12), "10:00")
    expect entries_of(paper, magadh) == ["4 #1 Gaya met", "4 #1 Nawada missed"]
  })
}
