import test_tabs { css }
import server/scenarios
import ./helpers { february, file, list, march, pass_on, ran_in, small_paper }
import ./main { play }

with scenarios

test "an editor lists where a story ran, and takes a mistaken page off" with test_tabs {
  play(() => {
    paper = small_paper()
    _ = pass_on(paper.ravi, "Bridge", ran_in(paper.gaya, 3))
    tab = paper.meera.open_tab("/complaints/1")
    tab.click("List more editions")
    tab.click("Add to the list")
    expect tab.is_visible("Enter the page for at least one edition.")
    tab.type("Page in Gaya", "5")
    tab.type("Page in Patna", "1")
    tab.click("Add to the list")

    tab.click("Remove Gaya, page 3")
    tab.type("Why", "The reader had the page wrong.")
    tab.click("Take it off")
    expect tab.texts(css(".ledger h3")) == ["Gaya", "Patna"]
    expect tab.texts(css(".fact p"))
      == ["Error on page 5, 27 Feb 2027", "Error on page 1, 27 Feb 2027"]
    expect tab.texts(css(".history p"))[..2] == [
      "Meera took Gaya, page 3, 27 Feb 2027 off the list.",
      "Meera listed Patna, page 1, 27 Feb 2027; Gaya, page 5, 27 Feb 2027.",
    ]
    expect tab.texts(css(".history blockquote")) == ["The reader had the page wrong."]

    bureau = paper.ravi.open_tab("/complaints/1")
    expect not bureau.is_visible("List more editions") and not bureau.is_visible("Remove")
  })
}

test "an appearance is listed once, in a paper that has come out" {
  play(() => {
    paper = small_paper()
    number = pass_on(paper.ravi, "Bridge", ran_in(paper.gaya, 3))
    expect list(paper.meera, number, ran_in(paper.gaya, 3)) fails e
      and e.message == "Those are on the list already."
    expect list(paper.meera, number, ran_in(paper.patna, 3, march(2))) fails e
      and e.message == "That day's paper hasn't come out yet."
    expect list(paper.ravi, number, ran_in(paper.nawada, 3)) fails e and e.kind is :forbidden

    twice = List.filled(2, EditionPage { edition_id: paper.gaya, page: 3 })
    paper.meera.send(Server.appearances.list(number, february(28), twice))
    expect file(paper.meera, number).editions[0].errors.map(it => it.date.day) == [27, 28]
  })
}

test "a bureau can't let itself off, and an editor can't empty the list" {
  play(() => {
    paper = small_paper()
    number = pass_on(paper.ravi, "Bridge", ran_in(paper.gaya, 3))
    unlisting = Server.appearances.unlist(number, ran_in(paper.gaya, 3), "It didn't run.")
    expect paper.meera.send(unlisting) fails e and e.message.contains("the only appearance")
    list(paper.meera, number, ran_in(paper.patna, 1))
    expect paper.ravi.send(unlisting) fails e and e.kind is :forbidden
    paper.meera.send(unlisting)
    expect paper.meera.send(unlisting) fails e and e.message.contains("already taken that off")
  })
}
