import tasks
import test_tabs { BrowserTab, css }
import server/scenarios { wait }
import ./account { signed_in }
import ./helpers {
  Paper, approve, bridge_story, deadlines, entries_of, file, join, joining, list, march, on_march,
  pass_on, ran_in, record, small_paper, standings, texts_at, unlist, worded_bridge_story,
}
import ./main { play }
import ./complaint { Appearance, Passage }
import ./intake
import ./likeness

with scenarios

test "a duplicate from another edition reopens a resolved complaint, and shares its fate" {
  play(() => {
    paper = small_paper()
    main = pass_on(paper.ravi, "Bridge", ran_in(paper.gaya, 3))
    approve(paper.meera, main)
    wait(24h)
    record(paper.ravi, main, paper.gaya, 3)
    duplicate = pass_on(paper.sunita, "Bridge cost", ran_in(paper.patna, 1))
    list(paper.meera, duplicate, ran_in(paper.gaya, 3))
    expect join(paper.sunita, duplicate, main) fails e and e.kind is :forbidden

    join(paper.meera, duplicate, main)
    expect standings(paper, main) == ["Patna owed", "Gaya corrected"]
    expect file(paper.meera, main).editions[1].errors.size == 1
    expect record(paper.sunita, duplicate, paper.patna, 1) fails e
      and e.message == "Complaint #2 has been joined to #1."

    record(paper.sunita, main, paper.patna, 1)
    expect file(paper.sunita, duplicate).joined_to?.stage == :resolved
  })
}

test "joining doesn't show one bureau's reader to another" {
  play(() => {
    paper = small_paper()
    main = bridge_story(paper)
    join(paper.meera, pass_on(paper.sunita, "Bridge cost", ran_in(paper.patna, 1)), main)
    (ravi_sees, sunita_sees) = (file(paper.ravi, main), file(paper.sunita, main))
    expect ravi_sees.letter.reader is not none and ravi_sees.duplicates[0].reader is none
    expect sunita_sees.letter.reader is none and sunita_sees.duplicates[0].reader is not none
  })
}

test "a join can't drop an approved correction, or go round in a circle" {
  play(() => {
    paper = small_paper()
    (worded, unworded) = (bridge_story(paper), pass_on(paper.ravi, "Cost", ran_in(paper.gaya, 3)))
    expect join(paper.meera, worded, worded) fails e and e.message.contains("joined to itself")
    expect join(paper.meera, worded, unworded) fails e and e.message.contains("Only #1 has")
    join(paper.meera, unworded, worded)
    expect join(paper.meera, worded, unworded) fails e and e.message.contains("has been joined")
  })
}

test "a duplicate's own duplicates follow it in, and out again" {
  play(() => {
    paper = small_paper()
    for edition_id in [paper.gaya, paper.nawada, paper.patna] {
      _ = pass_on(paper.ravi, "Bridge", ran_in(edition_id, 3))
    }

    join(paper.meera, 3, 2)
    join(paper.meera, 2, 1)
    expect file(paper.ravi, 1).duplicates.map(it => it.number) == [2, 3]
    expect file(paper.ravi, 3).joined_to?.main_number == 1

    paper.meera.send(Server.duplicates.separate(2, 1))
    expect file(paper.ravi, 1).duplicates.is_empty() and file(paper.ravi, 1).editions.size == 3
    expect file(paper.ravi, 3).joined_to?.main_number == 2
    expect paper.meera.send(Server.duplicates.separate(2, 1)) fails e
      and e.message == "Complaint #2 is no longer joined to #1."
  })
}

test "two editors join a pair in opposite directions at once, and one complaint stays open" {
  play(() => {
    simulate(only: [], () => {
      paper = small_paper()
      for id in [paper.gaya, paper.patna] { _ = pass_on(paper.ravi, "Bridge", ran_in(id, 3)) }
      editors = [copy paper.meera, signed_in("admin")]
      joins = [joining(paper.meera, 1, 2), joining(paper.meera, 2, 1)]
      replies = tasks.map_index(2, i => editors[i].post_call(joins[i]))
      expect replies.count(reply => reply.status() == 200) == 1

      open = [1, 2].map(number => file(paper.meera, number)).filter(it => it.stage is not :joined)
      expect open.size == 1 and open[0].editions.size == 2
    })
  })
}

test "an editor is shown a likely duplicate, joins it, and separates it again" with test_tabs {
  play(() => {
    paper = small_paper()
    _ = pass_on(paper.ravi, "फल्गु पुल पर 120 करोड़ खर्च", ran_in(paper.gaya, 3))
    _ = pass_on(paper.ravi, "परीक्षा की तारीख बदली", ran_in(paper.patna, 1))
    _ = pass_on(paper.sunita, "पुल पर 120 करोड़", ran_in(paper.patna, 1))
    expect not paper.meera.open_tab("/complaints/2").is_visible("Compare")
    expect not paper.sunita.open_tab("/complaints/3").is_visible("Join to another")

    tab = paper.meera.open_tab("/complaints/3")
    expect tab.has_text(css(".notice"), "This may be a duplicate of #1")
    tab.click("Compare")
    expect tab.texts(css(".candidates small"))
      == ["Joining adds Patna, page 1, 27 Feb 2027.", "Joining adds nothing to its list."]
    tab.type("Search complaints", "फल्गु")
    expect tab.texts(css(".candidates button")) == ["Join to #1"]
    tab.click("Join to #1")
    expect tab.address() == "/complaints/1" and tab.texts(css(".ledger h3")) == ["Gaya", "Patna"]
    expect tab.texts(css(".letter small"))
      == ["Magadh bureau, 1 Mar 2027", "Capital bureau, 1 Mar 2027, as #3"]

    expect paper.meera.send(Server.likeness.candidates(2, "")).map(it => it.basis.number) == [1]
    expect not paper.sunita.open_tab("/complaints/3").is_visible("Separate it")

    tab.click("#3")
    expect tab.has_text(css(".notice"), "It's being dealt with as complaint #1.")
    tab.click("Separate it")
    tab.click("Separate")
    expect tab.has_text(css(".stage-line"), "Awaiting wording")
  })
}

test "a duplicate's own printings aren't shown as counting once it's joined" {
  play(() => {
    paper = small_paper()
    (main, duplicate) = (bridge_story(paper), bridge_story(paper))
    record(paper.ravi, duplicate, paper.gaya, 1, march(3))
    join(paper.meera, duplicate, main)
    expect standings(paper, main) == ["Gaya owed", "Nawada owed", "Patna owed"]
    for line in file(paper.ravi, duplicate).editions {
      expect line.printings.is_empty() and line.last_page is none and not line.may_record
    }
  })
}

// ## A join that ends a wording

const cost = "The cost is ₹12 crore."
const engineer = "The engineer is Anil Kumar."

// Meera opens this complaint, and presses the button that joins it to #1.
fn start_joining(paper: Paper, number: Int) -> BrowserTab {
  tab = paper.meera.open_tab("/complaints/{number}")
  tab.click("Join to another")
  tab.click("Join to #1")
  tab
}

fn wordings_shown(tab: BrowserTab) -> List<Text> { tab.texts(css("dialog blockquote")) }

test "a join that would end an unprinted correction shows both wordings, and can be cancelled"
    with test_tabs {
  play(() => {
    paper = small_paper()
    Paper { meera, ravi, sunita, .. } = paper
    _ = bridge_story(paper)
    for id in [paper.gaya, paper.nawada] { record(ravi, 1, id, 1) }
    record(sunita, 1, paper.patna, 1)
    approve(meera, pass_on(ravi, "Bridge", ran_in(paper.gaya, 3)), engineer)
    histories = [1, 2].map(it => file(meera, it).history)

    tab = start_joining(paper, 2)
    expect wordings_shown(tab) == [engineer, cost]
    expect tab.is_visible("#2's wording, which will no longer be owed")
    tab.click(css("dialog dialog button", text: "Cancel"))
    expect wordings_shown(tab) == [] and [1, 2].map(it => file(meera, it).history) == histories
    expect ravi.open_tab("/").texts(css(".job blockquote")) == [engineer]

    tab.click("Join to #1")
    tab.click("Join anyway")
    expect tab.address() == "/complaints/1"
    expect ravi.open_tab("/complaints/2").has_text(css(".notice"), "complaint #1. Resolved")
  })
}

test "only different words are asked about, and a confirmation is for the words that were shown"
    with test_tabs {
  play(() => {
    paper = small_paper()
    _ = worded_bridge_story(paper)
    for _ in 2..=4 { _ = pass_on(paper.ravi, "Bridge", ran_in(paper.gaya, 3)) }
    approve(paper.meera, 3, cost)
    approve(paper.meera, 4, engineer)
    for number in [2, 3] {
      expect start_joining(paper, number).address() == "/complaints/1"
      expect file(paper.meera, number).stage is :joined
    }

    tab = start_joining(paper, 4)
    approve(signed_in("admin"), 1, "The cost is ₹12.4 crore.")
    wait(each(0s, 15s))
    expect wordings_shown(tab) == [engineer, cost]
    tab.click("Join anyway")
    expect tab.screen().contains("changed") and file(paper.meera, 4).stage is :being_corrected

    wait(1s)
    tab.click("Join to #1")
    expect wordings_shown(tab) == [engineer, "The cost is ₹12.4 crore."]
    tab.click("Join anyway")
    expect file(paper.meera, 4).stage is :joined
  })
}

test "two resolved complaints with the same words join in one press, and the paper is recorded again"
    with test_tabs {
  play(() => {
    paper = small_paper()
    Paper { meera, ravi, sunita, gaya, patna, .. } = paper
    approve(meera, pass_on(ravi, "Bridge", ran_in(gaya, 3)), cost)
    approve(meera, pass_on(sunita, "Bridge", ran_in(patna, 1)), cost)
    on_march(2)
    record(ravi, 1, gaya, 3)
    record(sunita, 2, patna, 1)
    for number in [1, 2] { expect file(meera, number).stage is :resolved }

    expect start_joining(paper, 2).address() == "/complaints/1"
    expect standings(paper, 1) == ["Patna owed", "Gaya corrected"]
    expect deadlines(paper, 1) == ["Patna 5/3"]
    record(sunita, 1, patna, 1)
    expect file(meera, 1).stage is :resolved
    on_march(6)
    expect entries_of(paper, paper.capital) == ["5 #1 Patna met"]
  })
}

test "whatever a complaint's earlier words, a press joins it unasked exactly if none would end"
    with test_tabs {
  histories: List<List<Passage>> = [[], [cost], [engineer, cost], [cost, engineer], [" {cost} "]]
  (main_words, own_words) = (each(histories), each(histories))
  play(() => {
    paper = small_paper()
    for history in [main_words, own_words] {
      number = pass_on(paper.ravi, "Bridge", ran_in(paper.gaya, 3))
      for words in history { approve(paper.meera, number, words) }
    }

    tab = start_joining(paper, 2)
    current = (own_words.last()?.trim(), main_words.last()?.trim())
    expect (file(paper.meera, 2).stage is :joined) == (current.0 is none or current.0 == current.1)
    if current is (some(ended), some(kept)) and ended != kept {
      expect wordings_shown(tab) == [ended, kept]
    } else {
      expect wordings_shown(tab) == []
    }
  })
}

test "a confirmation that races a new wording never joins to words that weren't shown" {
  play(() => {
    simulate(only: [], () => {
      paper = small_paper()
      for words in [cost, engineer] {
        approve(paper.meera, pass_on(paper.ravi, "Bridge", ran_in(paper.gaya, 3)), words)
      }

      revising = Server.rulings.approve(Seen.of(file(paper.meera, 2).basis), "New words", 3)
      sends = [(paper.meera, joining(paper.meera, 2, 1)), (signed_in("admin"), revising)]
      replies = tasks.map_index(2, i => sends[i].0.post_call(sends[i].1))
      expect replies.count(reply => reply.status() == 200) == 1

      duplicate = file(paper.meera, 2)
      expect (duplicate.stage is :joined) == (duplicate.wordings.last()?.text == engineer)
    })
  })
}

// ## An appearance that's taken off the main complaint

// Each error in a file, as Sunita sees it, with its removal if it has one.
fn errors_shown(paper: Paper, number: Int) -> List<Text> {
  texts_at(paper.sunita, "/complaints/{number}", ".ledger .fact, .taken-off")
}

test "a duplicate's file says why its edition never had to print the correction" with test_tabs {
  play(() => {
    paper = small_paper()
    in_patna = ran_in(paper.patna, 4)
    main = pass_on(paper.ravi, "Bridge", ran_in(paper.gaya, 3))
    duplicate = pass_on(paper.sunita, "Bridge cost", in_patna)
    join(paper.meera, duplicate, main)
    approve(paper.meera, main)
    unlist(paper.meera, main, in_patna, "Patna ran a different story")
    wait(24h)
    record(paper.ravi, main, paper.gaya, 2)

    explained: List<Text> = [
      "Error on page 4, 27 Feb 2027",
      "Taken off #1 by Meera on 1 Mar 2027, 14:30 Patna ran a different story",
    ]
    expect paper.sunita.open_tab("/complaints/2").has_text(css(".notice"), "complaint #1. Resolved")
    expect errors_shown(paper, duplicate) == explained
    for i in 0..150 { paper.ravi.send(Server.intake.add_note(main, "{i}")) }
    expect errors_shown(paper, duplicate) == explained

    list(paper.meera, main, in_patna)
    expect errors_shown(paper, duplicate) == explained[..1]
    expect standings(paper, main) == ["Patna owed", "Gaya corrected"]

    unlist(signed_in("admin"), main, in_patna, "Meera was right")
    expect errors_shown(paper, duplicate)[1..]
      == ["Taken off #1 by Admin on 2 Mar 2027, 14:30 Meera was right"]
  })
}

test "a removal names the complaint in a chain that it was taken off, until it's separated"
    with test_tabs {
  play(() => {
    paper = small_paper()
    for _ in 1..=2 { _ = pass_on(paper.ravi, "Bridge", ran_in(paper.gaya, 3)) }
    _ = pass_on(paper.sunita, "Bridge", ran_in(paper.patna, 4))
    join(paper.meera, 3, 2)
    unlist(paper.meera, 2, ran_in(paper.patna, 4), "Wrong page")
    join(paper.meera, 2, 1)
    expect errors_shown(paper, 3)
      == ["Error on page 4, 27 Feb 2027", "Taken off #2 by Meera on 1 Mar 2027, 14:30 Wrong page"]
    expect errors_shown(paper, 2) == ["Error on page 3, 27 Feb 2027"]

    paper.meera.send(Server.duplicates.separate(3, 2))
    expect errors_shown(paper, 3) == ["Error on page 4, 27 Feb 2027"]
  })
}

type Number = Int where 1 <= it <= 4
type ErrorPage = Int where 1 <= it <= 3

type Step =
  | join(Number, Number)
  | separate(Number)
  | list(Number, ErrorPage)
  | unlist(Number, ErrorPage)

type Steps = List<Step> where it.size <= 40

// Each of four complaints starts on all three pages, and the drawn steps follow a chain of joins.
// Steps that are refused change nothing. The reason for each removal is its place in `removed`.
test "after any joins and removals, every file shows the removals that a plain log says" (
  steps: Steps,
) {
  set_time_limit(2m)
  play(() => {
    paper = small_paper()
    (meera, gaya) = (paper.meera, paper.gaya)
    for _ in 1..=4 {
      number = pass_on(meera, "Bridge", ran_in(gaya, 1))
      for page in [2, 3] { list(meera, number, ran_in(gaya, page)) }
    }

    var removed = List<(Int, Appearance)>()
    opening: List<Step> = [:unlist(3, 1), :join(4, 3), :unlist(3, 2), :join(3, 2), :unlist(2, 1)]
    for step in opening + steps {
      {
        match step {
          :join(duplicate, main) => join(meera, duplicate, main)
          :separate(number) => if file(meera, number).joined_to is some(joined) {
            meera.send(Server.duplicates.separate(number, joined.number))
          }
          :list(number, page) => list(meera, number, ran_in(gaya, page))
          :unlist(number, page) => {
            wait(1s)
            unlist(meera, number, ran_in(gaya, page), "{removed.size}")
            removed.push((number, ran_in(gaya, page)))
          }
        }
      } catch e {
        expect e.kind is :invalid
      }

      files = List.filled_by(4, i => file(meera, i + 1))
      for own in files {
        var chain = List<Int>(), last = own.number
        while files[last - 1].joined_to is some(joined) {
          last = joined.number
          chain.push(last)
        }

        gone = own.editions[0].errors.filter(it => not files[last - 1].editions[0].errors.has(it))
        expect own.taken_off.map(it => it.appearance) == gone
        for removal in own.taken_off {
          latest = removed.find_last_where(it => chain.has(it.0) and it.1 == removal.appearance)
          expect latest is some(i) and removal.number == removed[i].0 and removal.reason == "{i}"
        }
      }
    }
  })
}
