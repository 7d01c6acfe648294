import test_tabs { BrowserTab, css }
import server/scenarios { wait }
import ./complaint { Verdict }
import ./helpers {
  Paper, approve, bridge_paper, bridge_story, february, file, list, march, move_page, on_march,
  pass_on, ran_in, record, small_paper, standings, tallies, texts_at, unlist, wait_until,
  worded_bridge_story,
}
import ./main { play }

with scenarios

test "a complaint stays open until every edition has printed it far enough forward" {
  play(() => {
    paper = small_paper()
    number = bridge_story(paper)
    record(paper.ravi, number, paper.gaya, 6)
    record(paper.ravi, number, paper.nawada, 6)
    record(paper.sunita, number, paper.patna, 1)
    expect standings(paper, number) == ["Nawada buried", "Gaya corrected", "Patna corrected"]
    expect file(paper.meera, number).stage is :being_corrected

    wait(24h)
    record(paper.ravi, number, paper.nawada, 5, march(3))
    expect file(paper.meera, number).stage is :resolved
  })
}

test "a new wording, or a newly listed edition, reopens a resolved complaint" {
  play(() => {
    paper = small_paper()
    number = pass_on(paper.ravi, "Bridge", ran_in(paper.gaya, 3))
    approve(paper.meera, number, "First")
    wait(24h)
    record(paper.ravi, number, paper.gaya, 3)
    approve(paper.meera, number, "Second")
    expect standings(paper, number) == ["Gaya old_wording"]
    approve(paper.meera, number, "First")
    expect file(paper.meera, number).stage is :resolved
    list(paper.meera, number, ran_in(paper.patna, 1))
    expect file(paper.meera, number).stage is :being_corrected
  })
}

test "neither another bureau nor an editor can record an edition's printing" {
  play(() => {
    paper = small_paper()
    number = bridge_story(paper)
    for client in [paper.sunita, paper.meera] {
      expect record(client, number, paper.gaya, 1) fails e
        and e.message == "Only Magadh bureau can record a printing for Gaya."
    }
  })
}

test "a printing that can't have happened is refused, with the reason" {
  play(() => {
    paper = small_paper()
    number = pass_on(paper.ravi, "Bridge", ran_in(paper.gaya, 3))
    expect record(paper.ravi, number, paper.gaya, 1) fails e and e.message.contains("been approved")
    approve(paper.meera, number)
    wait(24h)
    list(paper.meera, number, ran_in(paper.patna, 1, march(2)))
    for (client, edition_id, date, reason) in [
      (paper.ravi, paper.gaya, march(3), "hasn't come out yet"),
      (paper.ravi, paper.gaya, february(28), "wasn't approved until 1 Mar 2027"),
      (paper.ravi, paper.nawada, march(2), "owes nothing"),
      (paper.sunita, paper.patna, march(2), "later paper than the error"),
    ] {
      expect record(client, number, edition_id, 1, date) fails e and e.message.contains(reason)
    }

    // It's now 00:30 on 3 March in India, and still 2 March in UTC.
    wait(10h)
    record(paper.ravi, number, paper.gaya, 1, march(3))
  })
}

test "a printing is judged by the corrections page of its own day, and keeps that verdict" {
  play(() => {
    paper = small_paper()
    number = bridge_story(paper)
    record(paper.sunita, number, paper.patna, 9)
    move_page(paper.meera, paper.patna, from: 2, to: 9, since: march(3))
    move_page(paper.meera, paper.gaya, from: 6, to: 8, since: march(3))
    wait(24h)
    record(paper.ravi, number, paper.gaya, 8, march(2))
    record(paper.ravi, number, paper.gaya, 6, march(3))
    expect standings(paper, number) == ["Gaya buried", "Nawada owed", "Patna buried"]

    record(paper.ravi, number, paper.gaya, 6, march(2))
    record(paper.sunita, number, paper.patna, 9, march(3))
    expect standings(paper, number) == ["Nawada owed", "Gaya corrected", "Patna corrected"]
  })
}

test "a printing is struck out by its own bureau or an editor, and is then owed again" {
  play(() => {
    paper = small_paper()
    number = pass_on(paper.ravi, "Bridge", ran_in(paper.gaya, 3))
    approve(paper.meera, number)
    wait(24h)
    for client in [paper.ravi, paper.meera] {
      record(paper.ravi, number, paper.gaya, 3)
      printing = copy file(client, number).editions[0].printings[0].printing
      striking = Server.printings.strike_out(number, printing, "It was dropped for an advert.")
      expect paper.sunita.send(striking) fails e and e.kind is :forbidden
      client.send(striking)
      expect standings(paper, number) == ["Gaya owed"]
      expect client.send(striking) fails e and e.message.contains("already struck")
    }
  })
}

// ## Through the page

test "a bureau is warned of a page that's too far back, and puts it right" with test_tabs {
  play(() => {
    paper = small_paper()
    record(paper.sunita, bridge_story(paper), paper.patna, 2)
    tab = paper.ravi.open_tab("/complaints/1")
    expect tab.texts(css(".requirement"))
      == ["Has to run on pages 1–3, or the corrections page (6)", "Has to run on pages 1–5"]
    expect tab.texts(css(".ledger li:first-child .allowed")) == ["1", "2", "3", "6"]

    tab.click("Record #1 in Gaya")
    tab.type("Page", "6")
    expect tab.has_text(css("dialog .alert"), "To count, it has to be on pages 1–3, or")
    tab.type("Page", "4")
    expect tab.has_text(css("dialog .alert"), "Page 4 is too far back.")
    tab.click("Record it")
    expect tab.texts(css(".ledger .badge")) == ["Buried", "Owed", "Corrected"]
    expect tab.texts(css(".tally")) == ["1 of 3 editions corrected"]
    expect ["error", "buried", "counts"].map(mark => tab.texts(css(".page-strip .{mark}")))
      == [["3", "5", "1"], ["4"], ["2"]]
    expect tab.is_visible("Printed on page 4, 2 Mar 2027: too far back")
    expect tab.is_visible("Printed on page 2 (corrections page), 2 Mar 2027")
    expect not tab.is_visible("Strike out Patna, page 2")

    tab.click("Strike out Gaya, page 4")
    tab.type("Why", "I misread the folio.")
    tab.click("Strike it out")
    for (edition, page) in [("Gaya", "3"), ("Nawada", "1")] {
      tab.click("Record #1 in {edition}")
      tab.type("Page", page)
      tab.click("Record it")
    }

    expect tab.is_visible("Resolved") and tab.is_visible("3 of 3 editions corrected")
    expect tab.is_visible("Ravi struck out wording 1 in Gaya, page 4, 2 Mar 2027.")
  })
}

test "a wording that changes under an open form isn't taken for the one that was printed"
    with test_tabs {
  play(() => {
    paper = small_paper()
    number = bridge_story(paper)
    tab = paper.sunita.open_tab("/complaints/1")
    expect not tab.is_visible("Record #1 in Gaya")
    tab.click("Record #1 in Patna")
    tab.type("Page", "1")
    approve(paper.meera, number, "The cost is ₹12.4 crore.")
    wait(each(0s, 15s))
    tab.click("Record it")
    expect tab.has_text(css("dialog"), "changed") and standings(paper, number)[2] == "Patna owed"

    expect tab.is_checked(css("input[type=radio][value='1']"))
    expect tab.is_visible("Those aren't the current words, so it won't count.")
    tab.click("Record it")
    expect tab.is_visible("Printed on page 1, 2 Mar 2027: an earlier wording")
    expect tab.texts(css(".ledger .badge")) == ["Owed", "Owed", "Old wording"]
  })
}

test "the form's advice goes by the corrections page of the day that's entered" with test_tabs {
  play(() => {
    paper = small_paper()
    _ = bridge_story(paper)
    move_page(paper.meera, paper.patna, from: 2, to: 8, since: march(3))
    wait(24h)
    tab = paper.sunita.open_tab("/complaints/1")
    tab.click("Record #1 in Patna")
    expect tab.is_visible("To count, it has to be on page 1, or the corrections page (8).")
    tab.type("Date of the paper", "2027-03-02")
    expect tab.is_visible("To count, it has to be on page 1, or the corrections page (2).")
  })
}

test "a bureau is told of its next paper's corrections page, and not today's" with test_tabs {
  play(() => {
    paper = small_paper()
    _ = bridge_story(paper)
    move_page(paper.meera, paper.patna, from: 2, to: 8, since: march(3))
    expect paper.sunita.open_tab("/")
      .is_visible("Has to run on page 1, or the corrections page (8)")
  })
}

test "an edition that ran a story twice is held to the nearer page, and every page is drawn"
    with test_tabs {
  play(() => {
    paper = small_paper()
    number = pass_on(paper.ravi, "Bridge", ran_in(paper.nawada, 14))
    list(paper.meera, number, ran_in(paper.nawada, 2, february(28)))
    approve(paper.meera, number)
    wait(24h)
    record(paper.ravi, number, paper.nawada, 16)
    tab = paper.ravi.open_tab("/complaints/1")
    expect tab.texts(css(".requirement")) == ["Has to run on pages 1–2"]
    expect tab.texts(css(".page-strip .error, .page-strip .buried")) == ["2", "14", "16"]
  })
}

// Opens the form for Nawada, which has no corrections page. It ran the story on page 8 of
// 27 February, and on page 2 of today's paper, 3 March. The wording was approved on the 1st.
fn recording_after_two_errors(paper: Paper) -> BrowserTab {
  number = pass_on(paper.ravi, "Bridge", ran_in(paper.nawada, 8))
  approve(paper.meera, number)
  wait(48h)
  list(paper.meera, number, ran_in(paper.nawada, 2, march(3)))
  tab = paper.ravi.open_tab("/complaints/1")
  tab.click("Record #1 in Nawada")
  tab.type("Date of the paper", "2027-03-02")
  tab
}

test "the warning goes by the errors that came before the printing" with test_tabs {
  play(() => {
    paper = small_paper()
    tab = recording_after_two_errors(paper)
    tab.type("Page", "8")
    expect tab.texts(css("dialog .alert")) == ["To count, it has to be on pages 1–8."]
    tab.click("Record it")
    expect tab.is_visible("Printed on page 8, 2 Mar 2027")

    list(paper.meera, 1, ran_in(paper.gaya, 2, march(2)))
    tab.reload()
    tab.click("Record #1 in Gaya")
    tab.type("Date of the paper", "2027-03-02")
    expect tab.texts(css("dialog .alert"))
      == ["To count, it has to be in a later paper than the error."]
  })
}

test "the warning says where to print it again in the next paper" with test_tabs {
  play(() => {
    paper = small_paper()
    _ = bridge_story(paper)
    move_page(paper.meera, paper.patna, from: 2, to: 8, since: march(3))
    tab = paper.sunita.open_tab("/complaints/1")
    tab.click("Record #1 in Patna")
    tab.type("Page", "8")
    expect tab.texts(css("dialog .warning")) == [
      "Page 8 is too far back. It will be recorded as buried, and Patna will have to print it again on page 1, or the corrections page (8).",
    ]
  })
}

test "a bureau is warned that an earlier wording won't count, on any page" with test_tabs {
  play(() => {
    paper = small_paper()
    number = worded_bridge_story(paper)
    for words in ["Second", "Third", "Second"] { approve(paper.meera, number, words) }
    wait(24h)
    tab = paper.sunita.open_tab("/complaints/1")
    tab.click("Record #1 in Patna")
    tab.click(css("input[type=radio][value='2']"))
    expect tab.texts(css("dialog .alert"))
      == ["To count, it has to be on page 1, or the corrections page (2)."]

    page = each("1", "9")
    tab.type("Page", page)
    tab.click(css("input[type=radio][value='3']"))
    expect tab.texts(css("dialog .warning"))
      == ["Those aren't the current words, so it won't count."]
    tab.click("Record it")
    expect tab.is_visible("Printed on page {page}, 2 Mar 2027: an earlier wording")
  })
}

test "the advice is about what the form holds after a reload" with test_tabs {
  play(() => {
    paper = small_paper()
    approve(paper.meera, worded_bridge_story(paper), "Second")
    wait(24h)
    tab = paper.sunita.open_tab("/complaints/1")
    tab.click("Record #1 in Patna")
    tab.type("Page", "9")
    tab.click(css("input[type=radio][value='1']"))
    wait(5s)
    tab.reload()
    tab.click("Record #1 in Patna")
    tab.type("Page", "1")
    is_warned = tab.is_visible("Those aren't the current words, so it won't count.")
    tab.click("Record it")
    expect standings(paper, 1).has(if is_warned { "Patna old_wording" } else { "Patna corrected" })
  })
}

// ## A verdict that changes under the form

// Ravi has typed this page for Gaya, and his screen has stopped following the server.
fn typed_before_going_offline(paper: Paper, page: Int) -> BrowserTab {
  tab = paper.ravi.open_tab("/complaints/1")
  tab.click("Record #1 in Gaya")
  tab.type("Page", "{page}")
  tab.set_network(:offline)
  tab
}

fn press_and_come_online(tab: BrowserTab) {
  tab.click("Record it")
  tab.set_network(:ok)
  wait(20s)
}

test "a page that was said to count isn't saved as a burial until he has been warned"
    with test_tabs {
  play(() => {
    paper = small_paper()
    _ = bridge_story(paper)
    tab = typed_before_going_offline(paper, 3)
    list(paper.meera, 1, ran_in(paper.gaya, 1, february(28)))
    press_and_come_online(tab)
    expect standings(paper, 1)[0] == "Gaya owed" and tallies(paper)[1] == "Magadh 0, 0, 0"
    expect tab.value("Page") == "3" and tab.has_text(css("dialog .alert"), "Page 3 is too far back")
    expect tab.has_text(css("dialog .form-error"), "Nothing was saved")

    tab.click("Record it")
    expect standings(paper, 1)[0] == "Gaya buried" and tallies(paper)[1] == "Magadh 0, 0, 1"
  })
}

test "a listing in another edition doesn't stop him" with test_tabs {
  play(() => {
    paper = small_paper()
    _ = bridge_story(paper)
    tab = typed_before_going_offline(paper, 3)
    list(paper.meera, 1, ran_in(paper.nawada, 1, february(28)))
    press_and_come_online(tab)
    expect standings(paper, 1).has("Gaya corrected")
  })
}

type Meanwhile = listing | unlisting | printing | striking_out | printing_elsewhere

// Gaya ran the story on pages 3 and 5, so these turn a verdict each way, or leave it.
fn change_meanwhile(paper: Paper, meanwhile: Meanwhile) {
  match meanwhile {
    :listing => list(paper.meera, 1, ran_in(paper.gaya, 1, february(28)))
    :unlisting => unlist(paper.meera, 1, ran_in(paper.gaya, 3), "It didn't run.")
    :printing => record(paper.ravi, 1, paper.gaya, 2)
    :striking_out => helpers.strike_out(paper.meera, 1, paper.gaya, 2)
    :printing_elsewhere => record(paper.ravi, 1, paper.nawada, 2)
  }
}

fn gaya_verdict_on(paper: Paper, page: Int) -> Verdict? {
  gaya = try file(paper.ravi, 1).editions.first_where(it => it.id == paper.gaya)
  gaya.printings.first_where(it => it.printing.page == page)?.verdict
}

fn verdict_shown(tab: BrowserTab) -> Verdict {
  if tab.has_text(css("dialog .alert"), "too far back") { :buried } else { :counts }
}

test "whatever changes under a form, a printing is only saved with the verdict that it shows"
    with test_tabs {
  set_time_limit(2m)
  (meanwhile, page) = (each(Meanwhile.all), each(3, 5, 6, 9))
  play(() => {
    paper = small_paper()
    list(paper.meera, bridge_story(paper), ran_in(paper.gaya, 5, february(26)))
    tab = paper.ravi.open_tab("/complaints/1")
    tab.click("Record #1 in Gaya")
    tab.type("Page", "{page}")
    if meanwhile is :striking_out { change_meanwhile(paper, :printing) }
    wait(5s)
    tab.set_network(:offline)
    first_shown = verdict_shown(tab)
    change_meanwhile(paper, meanwhile)
    press_and_come_online(tab)
    if gaya_verdict_on(paper, page) is some(verdict) {
      expect verdict == first_shown
    } else {
      next_shown = verdict_shown(tab)
      expect next_shown != first_shown and tab.value("Page") == "{page}"
      tab.click("Record it")
      expect gaya_verdict_on(paper, page) == next_shown
    }
  })
}

test "a press that's held up past midnight isn't saved with a verdict that he never saw"
    with test_tabs {
  play(() => {
    paper = small_paper()
    _ = worded_bridge_story(paper)
    wait_until(march(1), "23:59")
    tab = typed_before_going_offline(paper, 9)
    tab.type("Date of the paper", "2027-03-02")
    wait(50s)
    expect tab.texts(css("dialog .alert")) == ["That day's paper hasn't come out yet."]
    tab.click("Record it")
    wait(15s)
    tab.set_network(:ok)
    wait(20s)
    expect gaya_verdict_on(paper, 9) is none and verdict_shown(tab) is :buried
    tab.click("Record it")
    expect gaya_verdict_on(paper, 9) == :buried
  })
}

test "a form on the desk closes once its edition stops owing, and a notice quotes what was typed"
    with test_tabs {
  play(() => {
    paper = bridge_paper()
    on_march(2)
    tab = paper.ravi.open_tab("/")
    tab.click("Record #1 in Gaya")
    tab.type("Page", "9")
    record(paper.ravi, 1, paper.gaya, 2)
    wait(5s)
    expect tab.count(css("dialog")) == 0 and tab.has_text(css("[role=alert]"), "You had typed: “9”")
    expect tab.texts(css(".job h4")) == ["Nawada"] and tallies(paper)[1] == "Magadh 0, 0, 0"
  })
}

// ## The first paper that can carry a wording

test "a wording isn't recorded in a paper that came out before it was approved" with test_tabs {
  play(() => {
    paper = small_paper()
    number = pass_on(paper.ravi, "Bridge", ran_in(paper.gaya, 3))
    approve(paper.meera, number)
    wait_until(march(1), "23:55")
    tab = paper.ravi.open_tab("/")
    tab.click("Record #1 in Gaya")
    tab.type("Page", "2")
    for (date, warning, refusal) in [
      (
        march(1),
        "That date is too early for wording 1, which was approved on 1 Mar 2027.",
        "That wording wasn't approved until 1 Mar 2027, so it has to be in a later paper.",
      ),
      (
        march(2),
        "That day's paper hasn't come out yet.",
        "That day's paper hasn't come out yet. Record it once it has.",
      ),
    ] {
      tab.type("Date of the paper", "{date}")
      expect tab.texts(css("dialog .alert")) == [warning]
      tab.click("Record it")
      expect tab.is_visible(refusal) and standings(paper, number) == ["Gaya owed"]
    }

    // The form is still open after midnight.
    wait_until(march(2), "00:01")
    expect tab.texts(css("dialog .alert"))
      == ["To count, it has to be on pages 1–3, or the corrections page (6)."]
    tab.click("Record it")
    expect file(paper.meera, number).stage is :resolved
  })
}

test "the morning's paper has the morning's words, though they're revised at noon" {
  play(() => {
    paper = small_paper()
    number = pass_on(paper.ravi, "Bridge", ran_in(paper.gaya, 3))
    approve(paper.meera, number, "First")
    wait_until(march(2), "12:00")
    approve(paper.meera, number, "Second")
    wait(3h)
    expect record(paper.ravi, number, paper.gaya, 2) fails e and e.field == "date"
    as_first = Run { date: march(2), page: 2, version: 1 }
    paper.ravi.send(helpers.recording(paper.ravi, number, paper.gaya, as_first))
    expect standings(paper, number) == ["Gaya old_wording"]
    approve(paper.meera, number, "First")
    expect file(paper.meera, number).stage is :resolved
  })
}

test "a wording has to be approved by midnight in India for the next morning's paper" {
  (day, clock, first_paper) = each((1, "23:59", 2), (2, "00:00", 3))
  play(() => {
    paper = small_paper()
    number = pass_on(paper.ravi, "Bridge", ran_in(paper.gaya, 3))
    wait_until(march(day), clock)
    approve(paper.meera, number)
    wait_until(march(3), "10:00")
    expect record(paper.ravi, number, paper.gaya, 2, march(first_paper - 1)) fails e
      and e.field == "date"
    record(paper.ravi, number, paper.gaya, 2, march(first_paper))
    expect file(paper.meera, number).stage is :resolved
  })
}

// What Ravi's desk and the file of #1 say.
fn first_paper_notices(paper: Paper) -> List<Text> {
  ["/", "/complaints/1"].flat_map(address => texts_at(paper.ravi, address, ".first-paper"))
}

fn on_both_screens(day: Int) -> List<Text> {
  List.filled(2, Text("The paper of {day} Mar 2027 is the first that can carry it."))
}

test "the desk and the file name the current wording's first paper, until it's out" with test_tabs {
  play(() => {
    paper = small_paper()
    number = pass_on(paper.ravi, "Bridge", ran_in(paper.gaya, 3))
    expect first_paper_notices(paper) == []
    approve(paper.meera, number, "First")
    expect first_paper_notices(paper) == on_both_screens(2)
    wait_until(march(1), "23:59")
    expect first_paper_notices(paper) == on_both_screens(2)
    wait_until(march(2), "00:00")
    expect first_paper_notices(paper) == []

    record(paper.ravi, number, paper.gaya, 2)
    approve(paper.meera, number, "Second")
    expect first_paper_notices(paper) == on_both_screens(3)
    approve(paper.meera, number, "First")
    expect first_paper_notices(paper) == []
  })
}

test "the form judges the date by the wording that's chosen" with test_tabs {
  play(() => {
    paper = small_paper()
    approve(paper.meera, bridge_story(paper), "Second")
    tab = paper.ravi.open_tab("/complaints/1")
    tab.click("Record #1 in Gaya")
    expect tab.texts(css("dialog .alert"))
      == ["That date is too early for wording 2, which was approved on 2 Mar 2027."]
    tab.click(css("input[type=radio][value='1']"))
    expect tab.texts(css("dialog .alert")) == ["Those aren't the current words, so it won't count."]
  })
}
