import calls { Seen }
import test_tabs { css }
import server/scenarios { becomes_true, kill, start }
import ./helpers {
  approve, bridge_paper, deadlines, entries_of, february, file, join, list, march, on_march,
  overdue_count, pass_on, ran_in, record, small_paper, standings, tallies, unlist, wait_until,
  worded_bridge_story,
}
import ./duplicates
import ./main { play }
import ./printings

with scenarios

test "a wording allows 1 to 14 days, and the form suggests 3" with test_tabs {
  play(() => {
    paper = small_paper()
    _ = pass_on(paper.ravi, "Bridge", ran_in(paper.gaya, 3))
    (tab, field) = (paper.meera.open_tab("/complaints/1"), "Days allowed, from 1 to 14")
    expect tab.value(field) == "3"
    tab.type("Wording, exactly as it should be printed", "Words")
    for refused in ["0", "15"] {
      tab.type(field, refused)
      tab.click("Approve wording")
      expect tab.is_visible("Allow from 1 to 14 days.") and file(paper.meera, 1).wordings.is_empty()
    }

    (typed, shown) =
      each(("1", "Owed Due 2 Mar 2027 Extend"), ("१४", "Owed Due 15 Mar 2027 Extend"))
    tab.type(field, typed)
    tab.click("Approve wording")
    expect tab.texts(css(".outcome")) == [shown]
  })
}

test "an open file shows an edition as overdue from the midnight after its deadline"
    with test_tabs {
  play(() => {
    paper = small_paper()
    number = worded_bridge_story(paper)
    wait_until(march(4), "23:59")
    record(paper.sunita, number, paper.patna, 1)
    record(paper.ravi, number, paper.gaya, 9)
    tab = paper.sunita.open_tab("/complaints/1")
    expect tab.texts(css(".outcome"))
      == ["Buried Due 4 Mar 2027", "Owed Due 4 Mar 2027", "Corrected"]
    wait_until(march(5), "00:00")
    expect becomes_true(
      15s,
      () => tab.texts(css(".outcome"))
        == ["Buried 1 day overdue", "Owed 1 day overdue", "Corrected"],
    )

    tab.close()
    wait_until(march(6), "10:00")
    paper.sunita.send(
      Server.printings.strike_out(
        number,
        file(paper.sunita, number).editions[2].printings[0].printing,
        "It didn't run.",
      )
    )
    expect paper.meera.open_tab("/complaints/1").texts(css(".due"))
      == ["2 days overdue", "2 days overdue", "2 days overdue"]
  })
}

test "a new wording starts every deadline afresh, even with earlier words" {
  play(() => {
    paper = small_paper()
    number = worded_bridge_story(paper)
    approve(paper.meera, number, "Second", days: 14)
    wait_until(march(2), "10:00")
    approve(paper.meera, number, days: 1)
    expect deadlines(paper, number) == ["Gaya 3/3", "Nawada 3/3", "Patna 3/3"]
  })
}

test "only a newly listed appearance gets days from its listing, by hand or by a join" {
  play(() => {
    paper = small_paper()
    number = pass_on(paper.ravi, "Bridge", ran_in(paper.gaya, 3))
    expect deadlines(paper, number) == []
    approve(paper.meera, number)
    wait_until(march(2), "10:00")
    list(paper.meera, number, ran_in(paper.nawada, 5))

    wait_until(march(3), "10:00")
    duplicate = pass_on(paper.ravi, "Bridge cost", ran_in(paper.gaya, 3))
    list(paper.meera, duplicate, ran_in(paper.patna, 1))
    approve(paper.meera, duplicate, days: 9)
    join(paper.meera, duplicate, number)
    expect deadlines(paper, number) == ["Gaya 4/3", "Nawada 5/3", "Patna 6/3"]
    expect deadlines(paper, duplicate) == []

    wait_until(march(6), "10:00")
    unlist(paper.meera, number, ran_in(paper.gaya, 3), "A mistake")
    list(paper.meera, number, ran_in(paper.gaya, 3))
    paper.meera.send(Server.duplicates.separate(duplicate, number))
    expect deadlines(paper, number) == ["Gaya 9/3", "Nawada 5/3 +1", "Patna 6/3"]
    expect deadlines(paper, duplicate) == ["Gaya 15/3", "Patna 15/3"]
  })
}

test "a clock that's set back makes no deadline too early to meet" {
  play(() => {
    paper = small_paper()
    wait_until(march(5), "10:00")
    number = pass_on(paper.ravi, "Bridge", ran_in(paper.gaya, 3, march(5)))
    scenarios.move_clock(-24h)
    approve(paper.meera, number, days: 1)
    scenarios.move_clock(-24h)
    list(paper.meera, number, ran_in(paper.patna, 1))
    expect deadlines(paper, number) == ["Gaya 6/3", "Patna 5/3"]
  })
}

test "deadlines end while the server is stopped, and late printings still resolve it"
    with test_tabs {
  play(() => {
    paper = bridge_paper()
    expect deadlines(paper, 1) == ["Gaya 4/3", "Nawada 4/3", "Patna 4/3"]
    on_march(2)
    record(paper.sunita, 1, paper.patna, 1)
    wait_until(march(4), "23:59")
    expect overdue_count(paper) == 0 and tallies(paper) == ["Capital 0, 0, 0", "Magadh 0, 0, 0"]

    kill()
    on_march(5)
    start([])
    expect deadlines(paper, 1) == ["Gaya 4/3 +1", "Nawada 4/3 +1"] and overdue_count(paper) == 2
    expect tallies(paper) == ["Capital 1, 0, 0", "Magadh 0, 2, 0"]

    on_march(6)
    record(paper.ravi, 1, paper.gaya, 6, march(6))
    record(paper.ravi, 1, paper.nawada, 5, march(6))
    expect file(paper.meera, 1).stage is :resolved and tallies(paper)[1] == "Magadh 0, 2, 0"
  })
}

test "one printing can meet one appearance's deadline, and be buried for another" {
  play(() => {
    paper = bridge_paper()
    on_march(3)
    list(paper.meera, 1, ran_in(paper.gaya, 1, february(28)))
    expect deadlines(paper, 1)[0] == "Gaya 4/3"
    on_march(4)
    record(paper.ravi, 1, paper.gaya, 3, march(4))
    expect standings(paper, 1)[0] == "Gaya buried" and deadlines(paper, 1)[0] == "Gaya 6/3"
    on_march(5)
    expect deadlines(paper, 1)[0] == "Gaya 6/3"
    on_march(7)
    expect deadlines(paper, 1)[0] == "Gaya 6/3 +1"
    expect entries_of(paper, paper.magadh).filter(it => it.contains("Gaya"))
      == ["4 #1 Gaya buried", "4 #1 Gaya met", "6 #1 Gaya missed"]
  })
}
