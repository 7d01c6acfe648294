import test_tabs { css }
import server/scenarios
import ./helpers {
  Paper, april, bridge_paper, deadlines, file, join, list, march, on_march, pass_on, ran_in, record,
  small_paper, tallies, wait_until, worded_bridge_story,
}
import ./main { play }

with scenarios

const none_would_move =
  "No deadline would move. Only one that's before that day, and hasn't ended, can be extended."

test "an editor extends one edition by up to 30 days, with a reason that's in the history"
    with test_tabs {
  play(() => {
    paper = small_paper()
    number = worded_bridge_story(paper)
    wait_until(march(4), "23:00")
    expect helpers.extend(paper.ravi, number, paper.nawada, april(3)) fails e
      and e.kind is :forbidden
    expect not paper.ravi.open_tab("/complaints/1").is_visible("Extend Nawada")

    tab = paper.meera.open_tab("/complaints/1")
    tab.click("Extend Nawada")
    for (day, reason, refusal) in [
      ("2027-04-03", " ", "Write up to 2,000 characters here."),
      ("2027-03-04", "Press broke down", none_would_move),
      ("2027-04-04", "Press broke down", "Choose a day that's at most 30 days from today."),
    ] {
      tab.type("Due in the paper of", day)
      tab.type("Why", reason)
      tab.click("Extend it")
      expect tab.has_text(css("dialog"), refusal)
    }

    tab.type("Due in the paper of", "2027-04-03")
    tab.click("Extend it")
    expect tab.texts(css(".due")) == ["Due 4 Mar 2027", "Due 3 Apr 2027", "Due 4 Mar 2027"]
    expect tab.texts(css(".history li"))[0]
      == "Meera gave Nawada until 3 Apr 2027. Press broke down 4 Mar 2027, 23:00"
  })
}

test "an extension leaves a deadline that has ended, and one that's later already" {
  play(() => {
    paper = small_paper()
    Paper { meera, ravi, gaya, nawada, .. } = paper
    number = worded_bridge_story(paper)
    for (day, page) in [(3, 2), (5, 1)] {
      wait_until(march(day), "10:00")
      list(meera, number, ran_in(gaya, page))
    }

    // Gaya's pages 3, 2 and 1 are due on 4, 6 and 8 March. Each printing puts the next one right.
    helpers.extend(meera, number, gaya, march(7))
    for (page, left) in [(9, "Gaya 4/3 +1"), (3, "Gaya 7/3"), (2, "Gaya 8/3")] {
      record(ravi, number, gaya, page, march(5))
      expect deadlines(paper, number) == [left, "Nawada 4/3 +1", "Patna 4/3 +1"]
    }

    expect helpers.extend(meera, number, nawada, march(20)) fails e and e.message == none_would_move
    expect file(meera, number).editions.map(it => it.may_extend) == [true, false, false]
  })
}

test "there's nothing to extend without a wording, in another edition, or once it's joined" {
  play(() => {
    paper = small_paper()
    Paper { meera, ravi, gaya, patna, .. } = paper
    (main, number) = (worded_bridge_story(paper), pass_on(ravi, "Cost", ran_in(gaya, 3)))
    expect helpers.extend(meera, number, gaya, march(9)) fails e and e.message == none_would_move
    helpers.approve(meera, number)
    expect helpers.extend(meera, number, patna, march(9)) fails e and e.message == none_would_move
    join(meera, number, main)
    expect helpers.extend(meera, number, gaya, march(9)) fails e
      and e.message == "Complaint #2 has been joined to #1."
  })
}

test "an extended deadline is entered in the month that it ends in" {
  play(() => {
    paper = bridge_paper()
    on_march(4)
    helpers.extend(paper.meera, 1, paper.nawada, april(3))
    on_march(5)
    expect helpers.extend(paper.meera, 1, paper.gaya, march(20)) fails e and e.kind is :invalid
    expect tallies(paper)[1] == "Magadh 0, 1, 0"
    on_march(10)
    record(paper.ravi, 1, paper.nawada, 5, march(10))

    wait_until(april(4), "10:00")
    later = helpers.signed_in_again(paper)
    expect tallies(later)[1] == "Magadh 0, 1, 0" and tallies(later, april(1))[1] == "Magadh 1, 0, 0"
  })
}
