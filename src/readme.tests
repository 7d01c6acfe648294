// README.md's example, and its ways round the limits. records.tests has those for a joined
// complaint and for an edition that's off the list.
import test_tabs { css }
import server/scenarios
import ./account { signed_in }
import ./helpers {
  bridge_paper, deadlines, extend, february, list, march, on_march, ran_in, record, remove_day,
  strike_out, tallies, unlist,
}
import ./main { play }

with scenarios

test "the example goes from an empty desk to a resolved complaint" with test_tabs {
  play(() => {
    tab = signed_in("admin").open_tab("/")
    tab.click("Bureaus")
    tab.click("New bureau")
    tab.type("Name", "Magadh")
    tab.click("Add bureau")
    for (name, page) in [("Gaya", "6"), ("Nawada", "")] {
      tab.click("Add an edition to Magadh")
      tab.type("Name", name)
      tab.type("Corrections page, if it has one", page)
      tab.click("Add edition")
    }

    tab.click("People")
    tab.click("Change admin@example.com")
    tab.click("Post to a bureau")
    tab.type("Their bureau", "Magadh")
    tab.click("Save")

    tab.click("Desk")
    tab.click("New complaint")
    tab.type("Headline, as printed", "Bridge")
    tab.type("Page", "3")
    tab.type("What the reader says is wrong", "The cost is wrong.")
    tab.click("Pass it on")

    tab.click("List more editions")
    tab.type("Page in Nawada", "5")
    tab.click("Add to the list")
    tab.type("Wording, exactly as it should be printed", "The bridge cost 12 crore.")
    tab.click("Approve wording")
    expect tab.has_text(css(".stage-line"), "Being corrected")
    expect tab.texts(css(".due")) == ["Due 4 Mar 2027", "Due 4 Mar 2027"]

    tab.click("Desk")
    on_march(2)
    tab.click(css(".job a"))
    for (edition, page) in [("Gaya", "6"), ("Nawada", "2")] {
      tab.click("Record #1 in {edition}")
      tab.type("Page", page)
      tab.click("Record it")
    }

    expect tab.texts(css(".ledger .badge")) == ["Corrected", "Corrected"]
    expect tab.has_text(css(".stage-line"), "Resolved")
  })
}

test "a burial that came of the order of typing leaves the count once it's recorded again" {
  play(() => {
    paper = bridge_paper()
    list(paper.meera, 1, ran_in(paper.nawada, 1))
    on_march(2)
    for page in [5, 1] { record(paper.ravi, 1, paper.nawada, page) }
    expect tallies(paper)[1] == "Magadh 0, 0, 1"
    strike_out(paper.ravi, 1, paper.nawada, 5)
    record(paper.ravi, 1, paper.nawada, 5)
    expect tallies(paper)[1] == "Magadh 0, 0, 0"
  })
}

test "so does one that came of an editor's slip, but the deadline stays missed" {
  play(() => {
    paper = bridge_paper()
    on_march(2)
    record(paper.sunita, 1, paper.patna, 9)
    on_march(5)
    list(paper.meera, 1, ran_in(paper.patna, 11))
    unlist(paper.meera, 1, ran_in(paper.patna, 1), "It was page 11.")
    expect tallies(paper)[0] == "Capital 0, 1, 1"
    strike_out(paper.sunita, 1, paper.patna, 9)
    record(paper.sunita, 1, paper.patna, 9)
    expect tallies(paper)[0] == "Capital 0, 1, 0"
  })
}

test "an extension that's partly undone by removing a day can be given again" {
  play(() => {
    paper = bridge_paper(no_paper: [5])
    on_march(2)
    list(paper.meera, 1, ran_in(paper.gaya, 1, february(28)))
    extend(paper.meera, 1, paper.gaya, march(6))
    remove_day(paper.meera, march(5))
    expect deadlines(paper, 1)[0] == "Gaya 5/3"
    extend(paper.meera, 1, paper.gaya, march(6))
    expect deadlines(paper, 1)[0] == "Gaya 6/3"
  })
}
