import test_tabs { css }
import server/scenarios { becomes_true, wait }
import ./account { signed_in }
import ./helpers {
  Paper, approve, bridge_paper, busy_paper, extend, join, list, march, on_march, pass_on, ran_in,
  record, small_paper, turn_down, wait_until,
}
import ./main { play }
import ./people { invited }

with scenarios

test "an editor's desk counts and names what's owed, buried and waiting" with test_tabs {
  play(() => {
    paper = busy_paper()
    wait(24h)
    tab = paper.meera.open_tab("/")
    expect tab.texts(css(".stats > div"))
      == ["Awaiting wording 1", "Printings owed 4", "Of those, buried 1", "Overdue 0", "Resolved 1"]
    expect tab.texts(css("[aria-label='Still to be printed'] li")) == [
      "Bridge #1 · Magadh bureau · 2 days ago 1 of 3 Gaya: buried Due 4 Mar 2027 Nawada: owed Due 4 Mar 2027",
      "Exam #2 · Capital bureau · 2 days ago 0 of 2 Gaya: owed Due 5 Mar 2027 Patna: old wording Due 5 Mar 2027",
    ]
    expect tab.attribute(css("li:first-child progress"), "value") == "1"
    expect tab.texts(css("[aria-label='Waiting for your ruling'] li"))
      == ["Flood #5 · Standards desk · 2 days ago"]
  })
}

test "a bureau's desk has only what its own editions owe, until it's printed" with test_tabs {
  play(() => {
    paper = busy_paper()
    wait(24h)
    (tab, editor) = (paper.ravi.open_tab("/"), paper.meera.open_tab("/"))
    expect tab.texts(css(".job h3")) == ["Bridge #1", "Exam #2"]
      and tab.is_visible("3 printings owed")
    expect tab.texts(css(".job blockquote")) == ["The cost is ₹12 crore.", "Second"]
    expect tab.texts(css(".job li > .row"))
      == ["Gaya Buried Due 4 Mar 2027", "Nawada Owed Due 4 Mar 2027", "Gaya Owed Due 5 Mar 2027"]
    expect tab.texts(css(".summaries li")) == [
      "Rally size #4 · Magadh bureau · 2 days ago Resolved as #3",
      "Bridge #1 · Magadh bureau · 2 days ago Being corrected",
    ]

    tab.click("Record #2 in Gaya")
    tab.type("Page", "2")
    tab.click("Record it")
    expect tab.has_text(css(".toast"), "Gaya's printing is recorded.")
    expect tab.texts(css(".job h3")) == ["Bridge #1"] and tab.is_visible("2 printings owed")
    expect becomes_true(15s, () => editor.texts(css(".stats dd")) == ["1", "3", "1", "0", "1"])
  })
}

test "both desks and the board say what's overdue, and count it" with test_tabs {
  play(() => {
    paper = busy_paper()
    wait_until(march(5), "00:00")
    editor = paper.meera.open_tab("/")
    expect editor.texts(css(".stats > div"))[3] == "Overdue 2"
    expect editor.texts(css(".chips .standing")) == [
      "Gaya: buried 1 day overdue",
      "Nawada: owed 1 day overdue",
      "Gaya: owed Due 5 Mar 2027",
      "Patna: old wording Due 5 Mar 2027",
    ]

    expect editor.texts(css(".chips .due.danger")) == ["1 day overdue", "1 day overdue"]

    tab = paper.ravi.open_tab("/")
    expect tab.texts(css(".job li > .row"))
      == ["Gaya Buried 1 day overdue", "Nawada Owed 1 day overdue", "Gaya Owed Due 5 Mar 2027"]
    tab.click("Editions")
    expect tab.texts(css("tbody tr")) == [
      "Gaya Magadh 2 1 1 13 days ago Buried 1 day overdue Bridge Owed Due 5 Mar 2027 Exam",
      "Patna Capital 1 0 0 8 days ago Old wording Due 5 Mar 2027 Exam",
      "Nawada Magadh 1 0 1 6 days ago Owed 1 day overdue Bridge",
    ]
  })
}

test "a bureau's desk goes by the earliest deadline that its own editions have yet to meet" {
  play(() => {
    paper = small_paper()
    Paper { meera, ravi, gaya, nawada, patna, .. } = paper
    for days in [5, 4, 5, 1, 1] {
      approve(meera, pass_on(ravi, "Story", ran_in(gaya, 3)), days: days)
    }

    approve(meera, pass_on(ravi, "Story", ran_in(patna, 1)), days: 1)
    wait_until(march(7), "10:00")
    for number in [4, 5, 6] { list(meera, number, ran_in(nawada, 1)) }
    record(ravi, 4, gaya, 3)
    expect ravi.send(Server.desk.mine()).bureau?.jobs.map(it => it.number) == [5, 2, 1, 3, 4, 6]
  })
}

test "a bureau's desk has its readers' eight latest complaints, and how each has turned out"
    with test_tabs {
  play(() => {
    paper = small_paper()
    for _ in 1..=10 { _ = pass_on(paper.ravi, "Story", ran_in(paper.gaya, 3)) }
    approve(paper.meera, 1)
    join(paper.meera, 10, 1)
    turn_down(paper.meera, 9)

    tab = paper.ravi.open_tab("/")
    waiting = [8, 7, 6, 5, 4, 3].map(it => "Story #{it} · Magadh bureau · today Awaiting wording")
    expect tab.texts(css("[aria-label='From your readers'] li"))
      == [
        "Story #10 · Magadh bureau · today Being corrected as #1",
        "Story #9 · Magadh bureau · today Not upheld",
      ] + waiting
    expect tab.texts(css("[aria-label='For your next paper'] h3")) == ["Story #1"]
  })
}

test "the editor's desk and Editions go by each edition's own deadline" with test_tabs {
  play(() => {
    paper = bridge_paper()
    extend(paper.meera, 1, paper.nawada, march(6))
    approve(paper.meera, pass_on(paper.sunita, "Exam", ran_in(paper.patna, 4)), days: 1)
    on_march(5)
    tab = paper.meera.open_tab("/")
    expect tab.texts(css(".stats > div"))[1..4]
      == ["Printings owed 4", "Of those, buried 0", "Overdue 3"]
    expect tab.texts(css(".chips")) == [
      "Gaya: owed 1 day overdue Nawada: owed Due 6 Mar 2027 Patna: owed 1 day overdue",
      "Patna: owed 3 days overdue",
    ]

    tab.click("Editions")
    tab.click("Overdue")
    expect tab.texts(css("tbody b")) == ["Nawada", "Gaya", "Patna"]
    tab.click("Overdue")
    expect tab.texts(css("tbody b")) == ["Patna", "Gaya", "Nawada"]
  })
}

test "each empty desk says what to do next" with test_tabs {
  play(() => {
    expect signed_in("admin").open_tab("/").is_visible("Set up bureaus")
    paper = small_paper()
    expect not paper.meera.open_tab("/").is_visible("Set up bureaus")
    expect paper.ravi.open_tab("/").is_visible("Your editions owe no corrections.")

    _ = helpers.bridge_story(paper)
    newcomer = invited("Nitin").0.open_tab("/")
    expect newcomer.has_text(css(".empty"), "You aren't posted to a bureau yet.")
    expect not newcomer.received_text().contains("Bridge")
  })
}
