// It makes no difference which keyboard something was typed on.
import test_tabs { BrowserTab, css }
import server/scenarios { wait }
import ./complaint { Headline, Passage }
import ./helpers { Paper, details, pass_on, ran_in, small_paper }
import ./intake { Details }
import ./main { play }
import ./people
import ./setup

with scenarios

// ## Letters with a dot
// The two ways of typing one look alike, so they're written here as escapes.

const search_box = "input[type=search]"

// Returns the text of each element that fits `selector`, once the search has been made.
fn found(tab: BrowserTab, search: Str, selector: Str) -> List<Text> {
  tab.type(css(search_box), search)
  wait(1s)
  tab.texts(css(selector))
}

fn complaints_found(tab: BrowserTab, search: Str) -> List<Text> {
  found(tab, search, "tbody td:nth-child(2)")
}

fn joins_offered(tab: BrowserTab, search: Str) -> List<Text> {
  found(tab, search, ".candidates button").map(label => label.replace("Join to ", ""))
}

fn complain(paper: Paper, headline: Headline, problem: Passage = "It's wrong.") {
  letter = Details { ..details(headline), problem }
  _ = paper.ravi.send(Server.intake.pass_on(letter, ran_in(paper.gaya, 1)))
}

fn five_complaints() -> Paper {
  paper = small_paper()
  complain(paper, "स\u{95c}क पर 12 करो\u{95c} खर्च")
  complain(paper, "सड\u{93c}क पर 12 करोड\u{93c} खर्च")
  complain(paper, "Flood", "बा\u{95d} नहीं आई")
  complain(paper, "\u{95b}िला अस्पताल")
  complain(paper, "जिला अस्पताल")
  paper
}

test "a complaint is found whichever way its letters, or the search's, were typed" with test_tabs {
  play(() => {
    tab = five_complaints().meera.open_tab("/complaints")
    for search in ["स\u{95c}क", "सड\u{93c}क", "स\u{95c}क करोड\u{93c}", "सड\u{93c}क करो\u{95c}"] {
      expect complaints_found(tab, search) == ["#2", "#1"]
    }

    for search in ["\u{95b}िला", "ज\u{93c}िला"] { expect complaints_found(tab, search) == ["#4"] }
    expect complaints_found(tab, "जिला") == ["#5"]
  })
}

test "a complaint to join is found by what its reader said, typed the other way" with test_tabs {
  play(() => {
    tab = five_complaints().meera.open_tab("/complaints/1")
    tab.click("Join to another")
    expect joins_offered(tab, "बाढ\u{93c}") == ["#3"]
  })
}

test "an edition is found by its name, typed the other way" with test_tabs {
  (saved, search) = each(("बा\u{95d}", "बाढ\u{93c}"), ("बाढ\u{93c}", "बा\u{95d}"))
  play(() => {
    paper = small_paper()
    _ = paper.meera.send(Server.setup.add_edition(paper.capital, saved, none))
    expect found(paper.meera.open_tab("/editions"), search, "tbody b") == [saved]
  })
}

test "a person is found by their name, typed the other way" with test_tabs {
  (saved, search) = each(("अरो\u{95c}ा", "अरोड\u{93c}ा"), ("अरोड\u{93c}ा", "अरो\u{95c}ा"))
  play(() => {
    paper = small_paper()
    paper.meera.send(Server.people.invite(saved, "arora@example.com", :bureau))
    expect found(paper.meera.open_tab("/people"), search, "tbody small") == ["arora@example.com"]
  })
}
