// A table's search finds what its rows show.
import test_tabs { BrowserTab, css }
import server/scenarios
import ./helpers {
  Paper, approve, bridge_paper, found, march, on_march, pass_on, ran_in, record, search_box,
  small_paper, strike_out, tallies,
}
import ./main { play }
import ./people
import ./setup

with scenarios

// It's 5 March. Patna has corrected #1, Bridge, and missed #12, Exam.
fn twelve_complaints() -> Paper {
  paper = bridge_paper()
  for _ in 2..=11 { _ = pass_on(paper.ravi, "Flood", ran_in(paper.gaya, 1)) }
  approve(paper.meera, pass_on(paper.sunita, "Exam", ran_in(paper.patna, 4)))
  on_march(2)
  record(paper.sunita, 1, paper.patna, 1)
  on_march(5)
  paper
}

test "Editions finds a story by its headline or its number" with test_tabs {
  play(() => {
    tab = twelve_complaints().meera.open_tab("/editions")
    for search in ["#1", "#१", "Bridge"] {
      expect found(tab, search, "tbody b") == ["Gaya", "Nawada"]
    }

    expect found(tab, "#12", "tbody b") == ["Patna"]
    expect found(tab, "#2", "tbody b") == [] and tab.is_visible("No results")
  })
}

test "a bureau's entries are found by their numbers or their outcomes" with test_tabs {
  play(() => {
    paper = twelve_complaints()
    tab = paper.meera.open_tab("/record/{paper.capital}")
    for search in ["#1", "Met"] { expect found(tab, search, "tbody a") == ["Bridge"] }
    for search in ["#12", "Missed"] { expect found(tab, search, "tbody a") == ["Exam"] }
  })
}

test "a number is read by its value, and words are found across a row's cells" with test_tabs {
  play(() => {
    paper = bridge_paper()
    on_march(5)
    tab = paper.meera.open_tab("/editions")
    expect found(tab, "#01", "tbody b") == ["Gaya", "Nawada", "Patna"]
    expect found(tab, "bridge gaya", "tbody b") == ["Gaya"]
    expect found(tab, "Magadh", "tbody b") == ["Gaya", "Nawada"]
    expect found(tab, "#0", "tbody b") == []

    tab.visit("/record/{paper.magadh}")
    expect found(tab, "#01", "tbody td:nth-child(3)") == ["Gaya", "Nawada"]
    expect found(tab, "bridge gaya", "tbody td:nth-child(3)") == ["Gaya"]
  })
}

test "a burial that's struck out is found as a burial, and by who struck it out and why"
    with test_tabs {
  play(() => {
    paper = bridge_paper()
    on_march(4)
    for page in [9, 8] { record(paper.ravi, 1, paper.gaya, page, march(4)) }
    strike_out(paper.ravi, 1, paper.gaya, 9, "Typing slip")
    on_march(5)
    expect tallies(paper)[1] == "Magadh 0, 2, 1"

    tab = paper.meera.open_tab("/record/{paper.magadh}")
    rows = tab.texts(css("tbody tr"))
    expect rows == [
      "4 Mar 2027 Bridge #1 Gaya Buried Struck out by Ravi Typing slip",
      "4 Mar 2027 Bridge #1 Gaya Buried",
      "4 Mar 2027 Bridge #1 Gaya Missed",
      "4 Mar 2027 Bridge #1 Nawada Missed",
    ]

    expect found(tab, "Buried", "tbody tr") == rows[..2]
    for search in ["Ravi", "slip"] { expect found(tab, search, "tbody tr") == rows[..1] }
  })
}

test "People finds a role as it's shown" with test_tabs {
  play(() => {
    tab = small_paper().meera.open_tab("/people")
    expect found(tab, "Bureau staff", "tbody small") == ["ravi@example.com", "sunita@example.com"]
    expect found(tab, "Standards editor", "tbody small") == ["meera@example.com"]
  })
}

// It has every standing, outcome and role, and a headline that names another complaint's number.
fn varied_paper() -> Paper {
  paper = helpers.busy_paper()
  _ = paper.meera.send(Server.setup.add_edition(paper.capital, "Ara", none))
  approve(paper.meera, pass_on(paper.sunita, "Ranked #1 in बा\u{95d}", ran_in(paper.patna, 1)))
  record(paper.ravi, 1, paper.nawada, 9)
  strike_out(paper.ravi, 1, paper.nawada, 9, "सड\u{93c}क slip")
  record(paper.ravi, 1, paper.nawada, 1)
  paper.meera.send(Server.people.invite("Anil", "anil@example.com", :bureau))
  paper.meera.send(Server.people.set_disabled(people.invited("Kiran").1, true))
  on_march(6)
  paper
}

type Screen = editions | magadh | capital | people

fn open_screen(screen: Screen) -> BrowserTab {
  paper = varied_paper()
  paper.meera.open_tab(match screen {
    :editions => "/editions"
    :magadh => "/record/{paper.magadh}"
    :capital => "/record/{paper.capital}"
    :people => "/people"
  })
}

// The labels are read off the screen, so one that's added later is tried too.
test "a search for any label in a table finds the whole rows that show its words" with test_tabs {
  set_time_limit(2m)
  screen = each(Screen.all)
  play(() => {
    tab = open_screen(screen)
    rows = tab.texts(css("tbody tr"))
    var labels = tab.texts(css("tbody a, tbody .badge, tbody .status, .struck-out > *"))
    if screen is :people { labels.append(tab.texts(css("tbody td:nth-child(2)"))) }
    if screen is :editions { labels.push("overdue") }
    expect labels.size > 3

    for label in labels {
      words = label.words().list().map(it => it.lower_ascii())
      expect found(tab, label, "tbody tr")
        == rows.filter(row => words.all(word => row.lower_ascii().contains(word)))
    }
  })
}

test "a search for a number finds the whole rows that link to that complaint" with test_tabs {
  set_time_limit(2m)
  screen = each(Screen.editions, :magadh, :capital)
  play(() => {
    tab = open_screen(screen)
    linking = List.filled_by(8, it => tab.texts(css("tbody tr:has(a[href='/complaints/{it}'])")))
    expect linking.count(rows => not rows.is_empty()) > 1
    for number, rows in linking { expect found(tab, " #{number} ", "tbody tr") == rows }
  })
}

test "a search for a number works with the order, the filter, the pages, Reset and Clear"
    with test_tabs {
  play(() => {
    paper = bridge_paper()
    for i in 10..40 {
      edition = paper.meera.send(Server.setup.add_edition(paper.capital, "Town {i}", none))
      if i < 35 { helpers.list(paper.meera, 1, ran_in(edition, 1)) }
    }

    (tab, box) = (paper.meera.open_tab("/editions"), css(search_box))
    expect found(tab, "#१", "tbody b").size == 25
    tab.click("Edition")
    tab.click("Next page")
    expect tab.texts(css("tbody b")) == ["Town 32", "Town 33", "Town 34"] and tab.value(box) == "#१"

    tab.click("Filter by Bureau")
    tab.click(css("label", text: "Magadh 2"))
    tab.press("escape")
    expect tab.texts(css("tbody b")) == ["Gaya", "Nawada"] and tab.value(box) == "#१"
    expect found(tab, "Gaya", "tbody b") == ["Gaya"] and found(tab, "#2", "tbody b") == []
    tab.click(each("Reset", "Clear filters"))
    expect tab.is_visible("1–25 of 33") and tab.value(box) == ""
  })
}

test "a story's headline and a striking out's reason are found, typed the other way"
    with test_tabs {
  play(() => {
    paper = varied_paper()
    expect found(paper.meera.open_tab("/editions"), "बाढ\u{93c}", "tbody b") == ["Patna"]
    tab = paper.meera.open_tab("/record/{paper.magadh}")
    expect found(tab, "स\u{95c}क", ".struck-out p") == ["Struck out by Ravi"]
  })
}
