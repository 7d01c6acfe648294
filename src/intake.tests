import test_tabs { css }
import server/scenarios { anonymous }
import ./helpers { details, file, march, pass_on, ran_in, small_paper }
import ./main { play }
import ./people { invited }

with scenarios

test "a bureau passes on a complaint in Hindi, after fixing its date" with test_tabs {
  play(() => {
    paper = small_paper()
    tab = paper.ravi.open_tab("/")
    tab.click("New complaint")
    expect tab.texts(css("option")) == ["Gaya", "Nawada", "Patna"]
    tab.type("Headline, as printed", "पुल पर 120 करोड़ खर्च")
    tab.type("Edition", "Nawada")
    tab.type("Date of the paper", "2027-03-02")
    tab.type("Page", "3")
    tab.type("What the reader says is wrong", "लागत 12 करोड़ है।")
    tab.type("Name", "आशा देवी")
    tab.click("Pass it on")
    expect tab.is_visible("That day's paper hasn't come out yet.")

    tab.type("Date of the paper", "2027-02-27")
    tab.click("Pass it on")
    expect tab.address() == "/complaints/1" and tab.is_visible("Awaiting wording")
    expect tab.texts(css("h1[lang=hi]")) == ["पुल पर 120 करोड़ खर्च"]
    expect tab.texts(css(".letter")) == ["लागत 12 करोड़ है। आशा देवी Magadh bureau, 1 Mar 2027 Amend"]
    expect tab.texts(css(".history li"))
      == ["Ravi passed it on. The reader saw it in Nawada, page 3, 27 Feb 2027. 1 Mar 2027, 14:30"]

    other_bureau = paper.sunita.open_tab("/complaints/1")
    expect other_bureau.texts(css(".letter")) == ["लागत 12 करोड़ है। Magadh bureau, 1 Mar 2027"]
  })
}

test "complaints are numbered in turn, and only their own bureau and editors see the reader" {
  play(() => {
    paper = small_paper()
    expect pass_on(paper.ravi, "Bridge", ran_in(paper.gaya, 3)) == 1
    expect pass_on(paper.meera, "Exam", ran_in(paper.gaya, 3)) == 2

    expect file(paper.ravi, 1).letter.reader?.contact == "98350 12345"
    expect file(paper.meera, each(1, 2)).letter.reader?.contact == "98350 12345"
    expect file(paper.sunita, 1).letter.reader is none
    expect file(paper.ravi, 2).letter.reader is none
    expect [1, 2].map(number => file(paper.sunita, number).letter.source)
      == ["Magadh bureau", "Standards desk"]
  })
}

test "a reader who writes to the standards desk isn't shown to the bureau where the editor is posted" {
  play(() => {
    paper = small_paper()
    (kavya, _) = invited("Kavya", each(:editor, :admin), paper.magadh)
    letter = file(paper.ravi, pass_on(kavya, "Bridge", ran_in(paper.gaya, 3))).letter
    expect letter.reader is none and letter.source == "Standards desk"
  })
}

test "an editor who is posted to a bureau says whether that bureau took the complaint"
    with test_tabs {
  is_for_bureau = each(false, true)
  play(() => {
    paper = small_paper()
    tab = invited("Kavya", :editor, paper.magadh).0.open_tab("/new-complaint")
    tab.type("Headline, as printed", "Bridge")
    tab.type("Page", "3")
    tab.type("What the reader says is wrong", "The cost.")
    tab.type("Name", "Asha")
    if is_for_bureau {
      tab.click("The reader went to Magadh bureau, so let its staff see these too")
    }

    tab.click("Pass it on")
    expect file(paper.ravi, 1).letter.reader?.name
      == if is_for_bureau { some("Asha") } else { none }
    expect file(paper.sunita, 1).letter.reader is none

    for client in [paper.ravi, paper.meera] {
      expect client.open_tab("/new-complaint").count(css("[type=checkbox]")) == 0
    }
  })
}

test "a story can't have run tomorrow, or in an edition that doesn't exist" {
  play(() => {
    paper = small_paper()
    expect pass_on(paper.ravi, "Bridge", ran_in(paper.gaya, 3, march(2))) fails e
      and e.message == "That day's paper hasn't come out yet."
    expect pass_on(paper.ravi, "Bridge", ran_in("nowhere", 3)) fails e and e.kind is :not_found
    expect pass_on(paper.ravi, "Bridge", ran_in(paper.gaya, 3, march(1))) == 1
  })
}

test "a visitor, or someone with no bureau, can't read a complaint or make one" {
  play(() => {
    (paper, (newcomer, _)) = (small_paper(), invited("Nitin"))
    number = pass_on(paper.ravi, "Bridge", ran_in(paper.gaya, 3))
    expect file(anonymous(), number) fails e and e.kind is :signed_out
    expect file(newcomer, number) fails e and e.message.contains("aren't posted to a bureau")
    expect pass_on(newcomer, "Exam", ran_in(paper.gaya, 3)) fails e and e.kind is :forbidden
  })
}

test "the bureau that took a complaint amends it, and any bureau adds a note" with test_tabs {
  play(() => {
    paper = small_paper()
    number = pass_on(paper.ravi, "Brigde", ran_in(paper.gaya, 3))
    (ravi, sunita) = (paper.ravi.open_tab("/complaints/1"), paper.sunita.open_tab("/complaints/1"))
    ravi.click("Amend #1")
    ravi.type("Headline, as printed", "Bridge")
    ravi.type("Phone or address", "98350 54321")
    ravi.click("Save")
    expect ravi.texts(css("h1, .reader")) == ["Bridge", "Asha, 98350 54321"]

    sunita.type("Note", "We ran it too.")
    sunita.click("Add note")
    expect sunita.texts(css(".history p"))[..2]
      == ["Sunita added a note.", "Ravi amended its details."]
    expect sunita.texts(css(".history blockquote"))
      == ["We ran it too.", "It had read: Brigde The figure is wrong."]
    expect not sunita.received_text().contains("98350")

    stale = Server.intake.amend(number, Edit.of(details("Brigde"), details("Tunnel")))
    expect paper.sunita.send(stale) fails e and e.kind is :forbidden
    expect paper.meera.send(stale) fails e and e.code == "changed_elsewhere"
  })
}
