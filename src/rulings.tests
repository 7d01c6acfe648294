import calls { Edit }
import test_tabs { css }
import server/scenarios { becomes_true }
import ./account { signed_in }
import ./helpers {
  Paper, approve, details, file, join, joining, list, pass_on, ran_in, small_paper, turn_down,
  turning_down,
}
import ./intake { Details }
import ./main { play }

with scenarios

const wording_field = "Wording, exactly as it should be printed"

test "an editor approves a wording and revises it, and the bureau copies the latest"
    with test_tabs {
  play(() => {
    paper = small_paper()
    list(paper.meera, pass_on(paper.ravi, "Bridge", ran_in(paper.gaya, 3)), ran_in(paper.patna, 1))
    (editor, bureau) = (paper.meera.open_tab("/complaints/1"), paper.ravi.open_tab("/complaints/1"))
    expect bureau.has_text(css(".empty"), "There's nothing to print")
    expect editor.has_text(css("form"), "2 editions will be asked to print it.")
    editor.type(wording_field, "लागत 21 करोड़ है।")
    editor.click("Approve wording")
    expect editor.is_visible("Being corrected")

    editor.click("Revise wording")
    editor.type(wording_field, "लागत 12 करोड़ है।")
    editor.click("Approve wording")
    expect becomes_true(15s, () => bureau.is_visible("Wording 2, approved by Meera on 1 Mar 2027"))
    bureau.click("Copy")
    expect bureau.copied() == "लागत 12 करोड़ है।" and not bureau.is_visible("Revise wording")
    bureau.click(css("summary"))
    expect bureau.has_text(css("del"), "21") and bureau.has_text(css("ins"), "12")
  })
}

test "a change that nobody could see isn't a new wording" {
  play(() => {
    paper = small_paper()
    number = pass_on(paper.ravi, "Bridge", ran_in(paper.gaya, 3))
    approve(paper.meera, number, "करो\u{095c}")
    expect approve(paper.meera, number, each("करो\u{0921}\u{093c}", " करो\u{095c}\n")) fails e
      and e.message == "That's the approved wording already."
    expect approve(paper.ravi, number, "No error.") fails e and e.kind is :forbidden
  })
}

test "an editor who is still typing is told that another has approved a wording" with test_tabs {
  play(() => {
    paper = small_paper()
    number = pass_on(paper.ravi, "Bridge", ran_in(paper.gaya, 3))
    stale = Seen.of(file(paper.meera, number).basis)
    tab = paper.meera.open_tab("/complaints/1")
    tab.type(wording_field, "Meera's words")
    approve(signed_in("admin"), number, "The admin's words")
    expect paper.meera.send(Server.rulings.approve(stale, "Late words", 3)) fails e
      and e.code == "changed_elsewhere"

    expect becomes_true(15s, () => tab.is_visible("The admin's words"))
    tab.click("Approve wording")
    expect tab.has_text(css("form"), "changed since")
      and tab.value(wording_field) == "Meera's words"
    expect file(paper.meera, number).wordings.size == 1
  })
}

test "an editor turns a complaint down, the bureau sees why, and it's reopened" with test_tabs {
  play(() => {
    paper = small_paper()
    number = pass_on(paper.ravi, "Bridge", ran_in(paper.gaya, 3))
    tab = paper.meera.open_tab("/complaints/1")
    tab.click("Turn down")
    tab.type("Why, in words that a bureau can give the reader", "The tender confirms our figure.")
    tab.click("Mark as not upheld")
    expect paper.ravi.open_tab("/complaints/1").texts(css(".notice"))
      == ["Not upheld. The tender confirms our figure."]
    expect approve(paper.meera, number) fails e and e.message.contains("wasn't upheld")
    expect paper.ravi.send(Server.rulings.reopen(number)) fails e and e.kind is :forbidden

    tab.click("Reopen it")
    expect tab.has_text(css(".stage-line"), "Awaiting wording")
    expect paper.meera.send(Server.rulings.reopen(number)) fails e and e.kind is :invalid
  })
}

test "a complaint can't be turned down unread, by a bureau, or once it has a wording" {
  play(() => {
    paper = small_paper()
    number = pass_on(paper.ravi, "Bridge", ran_in(paper.gaya, 3))
    before_the_join = turning_down(paper.meera, number)
    join(paper.meera, pass_on(paper.sunita, "Bridge", ran_in(paper.patna, 1)), number)
    expect paper.meera.send(before_the_join) fails e and e.code == "changed_elsewhere"
    expect paper.ravi.send(turning_down(paper.meera, number)) fails e and e.kind is :forbidden
    approve(paper.meera, number)
    expect turn_down(paper.meera, number) fails e and e.message.contains("stays open")
  })
}

test "a complaint isn't turned down if a duplicate has been amended since the editor read it" {
  play(() => {
    paper = small_paper()
    number = pass_on(paper.ravi, "Bridge", ran_in(paper.gaya, 3))
    duplicate = pass_on(paper.sunita, "Bridge", ran_in(paper.patna, 1))
    join(paper.meera, duplicate, number)
    before_the_amendment = turning_down(paper.meera, number)
    amended = Details { ..details("Bridge"), problem: "It also names the wrong contractor." }
    _ = paper.sunita.send(Server.intake.amend(duplicate, Edit.of(details("Bridge"), amended)))
    expect paper.meera.send(before_the_amendment) fails e and e.code == "changed_elsewhere"
  })
}

type Ruling = approving | turning_down | joining_it | joining_to_it
type Meanwhile = new_headline | new_text | new_reader | note

// Complaint 3 is joined to 2, and 2 to 1, so 1's file shows all three letters. 4 stands apart.
test "a ruling is stopped exactly when the words of a letter in its file have changed" {
  play(() => {
    paper = small_paper()
    Paper { meera, ravi, .. } = paper
    for _ in 1..=4 { _ = pass_on(ravi, "Bridge", ran_in(paper.gaya, 3)) }
    join(meera, 3, 2)
    join(meera, 2, 1)
    ruling = match each(Ruling.all) {
      :approving => Server.rulings.approve(Seen.of(file(meera, 1).basis), "Words", 3)
      :turning_down => turning_down(paper.meera, 1)
      :joining_it => joining(meera, 1, 4)
      :joining_to_it => joining(meera, 4, 1)
    }

    (number, meanwhile) = (each(1..=3), each(Meanwhile.all))
    var amended = details("Bridge")
    match meanwhile {
      :new_headline => amended.headline = "Tunnel"
      :new_text => amended.problem = "The name is wrong."
      :new_reader => amended.reader.name = "Usha"
      :note => ravi.send(Server.intake.add_note(number, "The reader rang again."))
    }

    _ = ravi.send(Server.intake.amend(number, Edit.of(details("Bridge"), amended)))
    if meanwhile is :new_headline | :new_text {
      expect meera.send(ruling) fails e and e.code == "changed_elsewhere"
    } else {
      meera.send(ruling)
    }
  })
}
