// A table's search finds what its rows show.
import test_tabs { BrowserTab, css }
import server/scenarios { wait }
import ./helpers { Paper, approve, pass_on, ran_in, record, small_paper, worded_bridge_story }
import ./lateness { on_march }
import ./main { play }

with scenarios

const search_box = "input[type=search]"

// Returns the text of each element that fits `selector`, once the search has been made.
fn found(tab: BrowserTab, search: Str, selector: Str) -> List<Text> {
  tab.type(css(search_box), search)
  wait(1s)
  tab.texts(css(selector))
}

// It's 5 March. Patna has corrected #1, Bridge, and missed #12, Exam.
fn twelve_complaints() -> Paper {
  paper = small_paper()
  _ = worded_bridge_story(paper)
  for _ in 2..=11 { _ = pass_on(paper.ravi, "Flood", ran_in(paper.gaya, 1)) }
  approve(paper.meera, pass_on(paper.sunita, "Exam", ran_in(paper.patna, 4)))
  on_march(2)
  record(paper.sunita, 1, paper.patna, 1)
  on_march(5)
  paper
}

test "Editions finds a story by its headline or its number" with test_tabs {
  play(() => {
    tab = twelve_complaints().meera.open_tab("/editions")
    for search in ["#1", "#१", "Bridge"] {
      expect found(tab, search, "tbody b") == ["Gaya", "Nawada"]
    }

    expect found(tab, "#12", "tbody b") == ["Patna"]
    expect found(tab, "#2", "tbody b") == [] and tab.is_visible("No results")
  })
}

test "a bureau's entries are found by their numbers or their outcomes" with test_tabs {
  play(() => {
    paper = twelve_complaints()
    tab = paper.meera.open_tab("/record/{paper.capital}")
    for search in ["#1", "Met"] { expect found(tab, search, "tbody a") == ["Bridge"] }
    for search in ["#12", "Missed"] { expect found(tab, search, "tbody a") == ["Exam"] }
  })
}

test "People finds a role as it's shown" with test_tabs {
  play(() => {
    tab = small_paper().meera.open_tab("/people")
    expect found(tab, "Bureau staff", "tbody small") == ["ravi@example.com", "sunita@example.com"]
    expect found(tab, "Standards editor", "tbody small") == ["meera@example.com"]
  })
}
