import test_tabs { css }
import server/scenarios { kill, start, wait }
import ./account { signed_in }
import ./helpers {
  Paper, approve, april, bridge_paper, deadlines, enter_day, entries_of, extend, february, march,
  move_page, on_march, overdue_count, pass_on, ran_in, record, remove_day, small_paper, standings,
  tallies, texts_at, wait_until,
}
import ./main { play }

with scenarios

const rows = "[aria-label='Days with no paper'] li > div"

test "an editor enters each day once and with a name, and they outlast a restart" with test_tabs {
  play(() => {
    paper = bridge_paper()
    tab = paper.meera.open_tab("/bureaus")
    expect tab.is_visible("No such day has been entered.")
    for date in ["2027-03-09", "2027-03-04", "2027-03-04"] {
      tab.click("Enter a day")
      tab.type("Date", date)
      tab.type("Name, such as Holi", "Press holiday")
      tab.click("Enter it")
    }

    expect tab.has_text(css("dialog"), "4 Mar 2027 is already a day with no paper.")
    tab.type("Date", "2027-03-10")
    tab.type("Name, such as Holi", " ")
    tab.click("Enter it")
    expect tab.has_text(css("dialog"), "Enter a name, such as Holi.")
    tab.close()
    expect enter_day(paper.ravi, march(10)) fails e and e.kind is :forbidden
    expect remove_day(paper.ravi, march(4)) fails e and e.kind is :forbidden

    kill()
    start([])
    expect paper.meera.open_tab("/bureaus").texts(css(rows))
      == ["4 Mar 2027 Press holiday", "9 Mar 2027 Press holiday"]
    expect deadlines(paper, 1) == all_due("5/3")
  })
}

test "an admin enters any date, and removes the one that they were shown" with test_tabs {
  play(() => {
    admin = signed_in("admin")
    for date in ["9999-12-31", "2027-03-01", "0000-01-01"] {
      enter_day(admin, Date.parse(date) else never, "होली")
    }

    expect remove_day(admin, march(1), "Flood") fails e and e.message.contains("has changed since")
    tab = admin.open_tab("/bureaus")
    tab.click("Remove 1 Mar 2027")
    tab.click("Remove it")
    expect tab.texts(css(rows)) == ["1 Jan 0 होली", "31 Dec 9999 होली"]
    expect remove_day(admin, march(1), "होली") fails e
      and e.message == "Someone has already removed that day."
  })
}

test "every screen and the record go by a deadline that's set for a day with no paper"
    with test_tabs {
  play(() => {
    paper = bridge_paper(no_paper: [4])
    for address in ["/complaints/1", "/", "/editions"] {
      expect texts_at(paper.meera, address, ".due") == List.filled(3, Text("Due 5 Mar 2027"))
    }

    expect texts_at(paper.ravi, "/", ".due") == ["Due 5 Mar 2027", "Due 5 Mar 2027"]
    on_march(5)
    record(paper.sunita, 1, paper.patna, 1, march(5))
    wait_until(march(5), "23:59")
    expect overdue_count(paper) == 0

    on_march(6)
    expect deadlines(paper, 1) == ["Gaya 5/3 +1", "Nawada 5/3 +1"]
    expect tallies(paper) == ["Capital 1, 0, 0", "Magadh 0, 2, 0"]
    expect entries_of(paper, paper.capital) == ["5 #1 Patna met"]
    expect entries_of(paper, paper.magadh) == ["5 #1 Gaya missed", "5 #1 Nawada missed"]
  })
}

test "an extension goes by the moved deadline, and the limit of 30 days applies before a move" {
  play(() => {
    paper = bridge_paper(no_paper: [4, 31])
    expect extend(paper.meera, 1, paper.nawada, march(5)) fails e
      and e.message.starts_with("No deadline would move.")
    expect extend(paper.meera, 1, paper.nawada, april(1)) fails e
      and e.message == "Choose a day that's at most 30 days from today."
    extend(paper.meera, 1, paper.nawada, march(31))
    expect deadlines(paper, 1) == ["Gaya 5/3", "Nawada 1/4", "Patna 5/3"]

    wait_until(april(2), "10:00")
    later = helpers.signed_in_again(paper)
    expect tallies(later)[1] == "Magadh 0, 1, 0" and tallies(later, april(1))[1] == "Magadh 0, 1, 0"
  })
}

test "the limit of 14 days applies before a move too" {
  play(() => {
    expect deadlines(bridge_paper(days: 14, no_paper: [15, 16]), 1)
      == ["Gaya 17/3", "Nawada 17/3", "Patna 17/3"]
  })
}

test "a deadline that moves to the day of another makes one entry with it" {
  play(() => {
    paper = bridge_paper(no_paper: [4])
    on_march(2)
    helpers.list(paper.meera, 1, ran_in(paper.gaya, 1, february(28)))
    on_march(6)
    expect tallies(paper)[1] == "Magadh 0, 2, 0"
    expect entries_of(paper, paper.magadh) == ["5 #1 Gaya missed", "5 #1 Nawada missed"]
  })
}

test "the first paper skips these days, but they take a special issue and count as overdue"
    with test_tabs {
  play(() => {
    paper = bridge_paper(days: 1, no_paper: [2, 6])
    expect deadlines(paper, 1) == ["Gaya 3/3", "Nawada 3/3", "Patna 3/3"]
    for address in ["/complaints/1", "/"] {
      expect texts_at(paper.ravi, address, ".first-paper")
        == ["The paper of 3 Mar 2027 is the first that can carry it."]
    }

    on_march(2)
    record(paper.ravi, 1, paper.gaya, 2)
    expect standings(paper, 1).has("Gaya corrected")

    on_march(7)
    approve(paper.meera, pass_on(paper.ravi, "Exam", ran_in(paper.gaya, 3)))
    expect texts_at(paper.meera, "/", ".chips .standing")
      == ["Nawada: owed 4 days overdue", "Patna: owed 4 days overdue", "Gaya: owed Due 10 Mar 2027"]
    expect texts_at(paper.meera, "/", ".chips .due.danger") == ["4 days overdue", "4 days overdue"]
  })
}

fn all_due(day: Str) -> List<Text> { ["Gaya {day}", "Nawada {day}", "Patna {day}"] }

test "deadlines follow the days as they're entered and removed, and the history says so" {
  play(() => {
    paper = bridge_paper()
    for (day, due) in [(2, "4/3"), (5, "4/3"), (4, "6/3")] {
      enter_day(paper.meera, march(day))
      expect deadlines(paper, 1) == all_due(due)
    }

    for (day, due) in [(5, "5/3"), (4, "4/3"), (2, "4/3")] {
      remove_day(paper.meera, march(day))
      expect deadlines(paper, 1) == all_due(due)
    }

    expect helpers.file(paper.ravi, 1).history[3..].map(it => "{it.who} {it.what}") == [
      "Meera approved wording 1",
      "Meera entered 4 Mar 2027 as a day with no paper, which moved its deadlines to 6 Mar 2027",
      "Meera removed 5 Mar 2027 as a day with no paper, which put its deadlines back",
      "Meera removed 4 Mar 2027 as a day with no paper, which put its deadlines back",
    ]
  })
}

test "a flood that's entered on its own evening moves that day's deadlines" with test_tabs {
  play(() => {
    paper = bridge_paper()
    wait_until(march(4), each("21:00", "23:59"))
    enter_day(paper.meera, march(4), "Flood")
    on_march(5)
    expect deadlines(paper, 1) == all_due("5/3") and overdue_count(paper) == 0
    expect tallies(paper) == ["Capital 0, 0, 0", "Magadh 0, 0, 0"]
  })
}

test "a day that's entered once it's over leaves the deadlines that ended on it" {
  play(() => {
    paper = bridge_paper()
    wait_until(march(5), "00:00")
    enter_day(paper.meera, march(4), "Flood")
    expect paper.meera.send(Server.no_paper.list()).map(it => it.date) == [march(4)]
    expect deadlines(paper, 1) == all_due("4/3 +1")
    expect entries_of(paper, paper.capital) == ["4 #1 Patna missed"]
  })
}

test "removing a day that's over makes nobody late, and changes no entry" {
  play(() => {
    paper = bridge_paper(no_paper: [4, 5, 6])
    on_march(5)
    remove_day(paper.meera, march(4))
    expect deadlines(paper, 1) == all_due("7/3") and entries_of(paper, paper.capital) == []
    remove_day(paper.meera, march(6))
    expect deadlines(paper, 1) == all_due("6/3")

    on_march(7)
    remove_day(paper.meera, march(5))
    expect deadlines(paper, 1) == all_due("6/3 +1")
    expect entries_of(paper, paper.capital) == ["6 #1 Patna missed"]
  })
}

test "removing a day puts back only what it moved, even from another month" {
  play(() => {
    paper = bridge_paper(no_paper: [4, 31])
    extend(paper.meera, 1, paper.nawada, march(31))
    extend(paper.meera, 1, paper.patna, march(6))
    approve(paper.meera, pass_on(paper.ravi, "Exam", ran_in(paper.gaya, 3)), days: 4)
    for day in [4, 31] { remove_day(paper.meera, march(day)) }
    expect deadlines(paper, 1) == ["Gaya 4/3", "Nawada 31/3", "Patna 6/3"]
    expect deadlines(paper, 2) == ["Gaya 5/3"]
  })
}

test "a resolved complaint's deadline moves too" {
  play(() => {
    paper = small_paper()
    approve(paper.meera, pass_on(paper.ravi, "Exam", ran_in(paper.gaya, 3)))
    on_march(2)
    record(paper.ravi, 1, paper.gaya, 1)
    enter_day(paper.meera, march(4))
    on_march(6)
    expect entries_of(paper, paper.magadh) == ["5 #1 Gaya met"]
  })
}

// ## The corrections page of the next paper

// Ravi's desk, the file and its strip of pages all have to give Gaya this corrections page.
fn expect_gaya_is_told(paper: Paper, page: Int) {
  for address in ["/", "/complaints/1"] {
    expect texts_at(paper.ravi, address, ".requirement")[0]
      == "Has to run on pages 1–3, or the corrections page ({page})"
  }

  expect texts_at(paper.ravi, "/complaints/1", ".ledger li:first-child .allowed")
    == ["1", "2", "3", "{page}"]
}

test "before and on Holi, a bureau is told the corrections page of the day after" with test_tabs {
  play(() => {
    paper = bridge_paper(days: 1, no_paper: [2])
    move_page(paper.meera, paper.gaya, from: 6, to: 8, since: march(3))
    expect_gaya_is_told(paper, 8)
    on_march(2)
    expect_gaya_is_told(paper, 8)

    on_march(3)
    record(paper.ravi, 1, paper.gaya, 8, march(3))
    expect standings(paper, 1).has("Gaya corrected")
    on_march(4)
    expect tallies(paper)[1] == "Magadh 1, 1, 0"
    expect entries_of(paper, paper.magadh) == ["3 #1 Gaya met", "3 #1 Nawada missed"]
  })
}

test "the corrections page follows the days with no paper, but a special issue has its own"
    with test_tabs {
  play(() => {
    paper = bridge_paper(no_paper: [2, 3])
    move_page(paper.meera, paper.gaya, from: 6, to: 8, since: march(4))
    expect_gaya_is_told(paper, 8)
    remove_day(paper.meera, march(3))
    expect_gaya_is_told(paper, 6)

    on_march(2)
    enter_day(paper.meera, march(3))
    tab = paper.ravi.open_tab("/")
    tab.click("Record #1 in Gaya")
    tab.type("Page", "8")
    warning = "Page 8 is too far back. It will be recorded as buried, and Gaya will have to print it again on pages 1–3, or the corrections page"
    expect tab.texts(css("dialog .alert")) == ["{warning} (8)."]
    remove_day(paper.meera, march(3))
    wait(5s)
    expect tab.texts(css("dialog .alert")) == ["{warning} (6)."]
    tab.type("Page", "6")
    tab.click("Record it")
    expect standings(paper, 1).has("Gaya corrected")
  })
}
