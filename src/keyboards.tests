// It makes no difference which keyboard something was typed on.
import test_tabs { BrowserTab, css }
import server/scenarios { wait }
import ./complaint { Headline, Passage, complaint_with, ran }
import ./complaint_search { Search }
import ./helpers {
  Paper, bridge_story, details, file, found, ran_in, search_box, small_paper, standings,
}
import ./intake { Details }
import ./main { play }
import ./people
import ./setup

with scenarios

// ## Letters with a dot
// The two ways of typing one look alike, so they're written here as escapes.

fn complaints_found(tab: BrowserTab, search: Str) -> List<Text> {
  found(tab, search, "tbody td:nth-child(2)")
}

fn joins_offered(tab: BrowserTab, search: Str) -> List<Text> {
  found(tab, search, ".candidates button").map(label => label.replace("Join to ", ""))
}

fn complain(paper: Paper, headline: Headline, problem: Passage = "It's wrong.") {
  letter = Details { ..details(headline), problem }
  _ = paper.ravi.send(Server.intake.pass_on(letter, ran_in(paper.gaya, 1)))
}

fn five_complaints() -> Paper {
  paper = small_paper()
  complain(paper, "स\u{95c}क पर 12 करो\u{95c} खर्च")
  complain(paper, "सड\u{93c}क पर 12 करोड\u{93c} खर्च")
  complain(paper, "Flood", "बा\u{95d} नहीं आई")
  complain(paper, "\u{95b}िला अस्पताल")
  complain(paper, "जिला अस्पताल")
  paper
}

test "a complaint is found whichever way its letters, or the search's, were typed" with test_tabs {
  play(() => {
    tab = five_complaints().meera.open_tab("/complaints")
    for search in ["स\u{95c}क", "सड\u{93c}क", "स\u{95c}क करोड\u{93c}", "सड\u{93c}क करो\u{95c}"] {
      expect complaints_found(tab, search) == ["#2", "#1"]
    }

    for search in ["\u{95b}िला", "ज\u{93c}िला"] { expect complaints_found(tab, search) == ["#4"] }
    expect complaints_found(tab, "जिला") == ["#5"]
  })
}

test "a complaint to join is found by what its reader said, typed the other way" with test_tabs {
  play(() => {
    tab = five_complaints().meera.open_tab("/complaints/1")
    tab.click("Join to another")
    expect joins_offered(tab, "बाढ\u{93c}") == ["#3"]
  })
}

test "an edition is found by its name, typed the other way" with test_tabs {
  (saved, search) = each(("बा\u{95d}", "बाढ\u{93c}"), ("बाढ\u{93c}", "बा\u{95d}"))
  play(() => {
    paper = small_paper()
    _ = paper.meera.send(Server.setup.add_edition(paper.capital, saved, none))
    expect found(paper.meera.open_tab("/editions"), search, "tbody b") == [saved]
  })
}

test "the record finds a bureau, an edition or a headline, typed the other way" with test_tabs {
  (saved, search) = each(("बा\u{95d}", "बाढ\u{93c}"), ("बाढ\u{93c}", "बा\u{95d}"))
  play(() => {
    paper = small_paper()
    bureau = paper.meera.send(Server.setup.add_bureau(saved))
    for (name, headline) in [(saved, "Bridge"), ("Ara", saved), ("Buxar", "Exam")] {
      edition = paper.meera.send(Server.setup.add_edition(bureau, name, none))
      helpers.approve(
        paper.meera,
        helpers.pass_on(paper.meera, headline, ran_in(edition, 1)),
        days: 1,
      )
    }

    wait(48h)
    tab = paper.meera.open_tab("/record")
    expect found(tab, search, "tbody a") == [saved]
    tab.click(saved)
    expect found(tab, search, "tbody small") == ["#1", "#2"]
  })
}

test "a person is found by their name, typed the other way" with test_tabs {
  (saved, search) = each(("अरो\u{95c}ा", "अरोड\u{93c}ा"), ("अरोड\u{93c}ा", "अरो\u{95c}ा"))
  play(() => {
    paper = small_paper()
    paper.meera.send(Server.people.invite(saved, "arora@example.com", :bureau))
    expect found(paper.meera.open_tab("/people"), search, "tbody small") == ["arora@example.com"]
  })
}

// Every letter that Unicode has both ways: without its dot, and with it as one character.
const dotted: [(Str, Str)] = [
  ("क", "\u{958}"), ("ख", "\u{959}"), ("ग", "\u{95a}"), ("ज", "\u{95b}"), ("ड", "\u{95c}"),
  ("ढ", "\u{95d}"), ("फ", "\u{95e}"), ("य", "\u{95f}"), ("न", "\u{929}"), ("र", "\u{931}"),
  ("ळ", "\u{934}"),
]

type Letter = Int where 0 <= it <= 10  // its place in `dotted`
type Dot = no_dot | built_in | added

fn typed(letter: Letter, word: [Dot]) -> Text {
  (plain, with_dot) = dotted[letter]
  word
    .map(dot => match dot {
      :no_dot => "{plain}"
      :built_in => "{with_dot}"
      :added => "{plain}\u{93c}"
    })
    .join("")
}

// What's right goes by what a reader sees, which is only whether each letter has a dot.
fn is_seen_in(search: [Dot], text: [Dot]) -> Bool { look(text).contains(look(search)) }

fn look(word: [Dot]) -> Text {
  word.map(dot => if dot is :no_dot { "o" } else { "." }).join("")
}

test "a search matches a complaint exactly when a reader would see it there" (
  letter: Letter,
  text: List<Dot>,
  search: List<Dot>,
) {
  var complaint = complaint_with([ran("gaya", 1)])
  complaint.report.problem = "({typed(letter, text)})"
  expect Search(typed(letter, search)).finds(1, complaint) == is_seen_in(search, text)
}

// Each field is written in a letter of its own, so that one can't make up for another.
table Searched     | letter: Letter | address: Str {
  headline         | 0              | "/complaints"
  problem          | 1              | "/complaints"
  headline_to_join | 0              | "/complaints/10"
  problem_to_join  | 1              | "/complaints/10"
  edition          | 5              | "/editions"
  edition_bureau   | 3              | "/editions"
  person           | 4              | "/people"
  person_bureau    | 3              | "/people"
  email            | 8              | "/people"
}

// Saves a complaint, a bureau, an edition and a person, which all end with `number`.
fn save_everywhere(paper: Paper, word: [Dot], number: Int) {
  complain(paper, typed(Searched.headline.letter, word), typed(Searched.problem.letter, word))
  bureau = "{typed(Searched.edition_bureau.letter, word)}{number}"
  edition = "{typed(Searched.edition.letter, word)}{number}"
  person = "{typed(Searched.person.letter, word)}{number}"
  email = "{typed(Searched.email.letter, word)}@x.example{number}"
  bureau_id = paper.meera.send(Server.setup.add_bureau(bureau))
  _ = paper.meera.send(Server.setup.add_edition(bureau_id, edition, none))
  paper.meera.send(Server.people.invite(person, email, :bureau, bureau_id))
}

test "every search box finds just the words that look like the search, in every field"
    with test_tabs {
  set_time_limit(2m)
  field = each(Searched.all)
  words = Dot.all.flat_map(first => Dot.all.map(second => [first, second]))
  play(() => {
    paper = small_paper()
    for i, word in words { save_everywhere(paper, word, i + 1) }
    complain(paper, "Flood")
    tab = paper.meera.open_tab(field.address)
    if field is :headline_to_join | :problem_to_join { tab.click("Join to another") }

    for search in words {
      text = typed(field.letter, search)
      rows = match field {
        :headline | :problem => complaints_found(tab, text)
        :headline_to_join | :problem_to_join => joins_offered(tab, text)
        :edition | :edition_bureau => found(tab, text, "tbody b")
        else => found(tab, text, "tbody small")
      }

      var expected = List<Text>()
      for i, word in words {
        if is_seen_in(search, word) { expected.push("{i + 1}") }
      }

      expect rows.map(row => Text(row[row.size - 1..])).sorted() == expected
    }
  })
}

test "a table's search stays as it was typed, and works with the filter, Reset and Clear"
    with test_tabs {
  play(() => {
    paper = small_paper()
    for (bureau_id, name) in [(paper.magadh, "बाढ\u{93c}"), (paper.capital, "अलीग\u{95d}")] {
      _ = paper.meera.send(Server.setup.add_edition(bureau_id, name, none))
    }

    (tab, box) = (paper.meera.open_tab("/editions"), css(search_box))
    expect found(tab, "ढ\u{93c}", "tbody b").size == 2 and tab.value(box) == "ढ\u{93c}"
    tab.click("Filter by Bureau")
    expect tab.texts(css(".table-toolbar label")).has("Magadh 1")
    tab.click(css("label", text: "Magadh 1"))
    tab.press("escape")
    expect tab.texts(css("tbody b")) == ["बाढ\u{93c}"]

    tab.type(box, "Patna")
    tab.click(each("Reset", "Clear filters"))
    expect tab.count(css("tbody b")) == 5 and tab.value(box) == "" and tab.is_focused(box)
    expect not tab.is_visible("Reset")
  })
}

// ## Digits

test "a complaint is found by its number in Hindi digits" with test_tabs {
  play(() => {
    tab = five_complaints().meera.open_tab("/complaints")
    expect complaints_found(tab, "#२") == ["#2"] and complaints_found(tab, "#९९") == []
    tab.visit("/complaints/1")
    tab.click("Join to another")
    expect joins_offered(tab, "#२") == ["#2"] and joins_offered(tab, "#९९") == []
  })
}

// Nawada has no corrections page, and ran the error on page 5.
fn start_recording(paper: Paper) -> BrowserTab {
  tab = paper.ravi.open_tab("/complaints/{bridge_story(paper)}")
  tab.click("Record #1 in Nawada")
  tab
}

test "a page in Hindi digits is warned of if it's too far back" with test_tabs {
  (page, advice, standing) = each(
    ("७", "Page 7 is too far back", "Nawada buried"),
    ("५", "To count, it has to be on pages 1–5.", "Nawada corrected"),
  )

  play(() => {
    paper = small_paper()
    tab = start_recording(paper)
    tab.type("Page", page)
    expect tab.has_text(css("dialog .alert"), advice)
    tab.click("Record it")
    expect standings(paper, 1).has(standing)
  })
}

fn pages_printed(paper: Paper) -> List<Int> {
  file(paper.ravi, 1).editions.flat_map(line => line.printings.map(it => Int(it.printing.page)))
}

test "a page in Hindi digits is refused if there's no such page" with test_tabs {
  play(() => {
    paper = small_paper()
    tab = start_recording(paper)
    tab.type("Page", each("०", "१००"))
    tab.click("Record it")
    expect tab.is_visible("Enter a page from 1 to 99.") and pages_printed(paper) == []
  })
}

test "the warning is about the page that then gets saved, for any two keys" with test_tabs {
  set_time_limit(2m)
  keys: [Str] = ["", "0", "5", "7", "०", "५", "७", " ", "+", "."]
  first = each(keys)
  play(() => {
    paper = small_paper()
    tab = start_recording(paper)
    for second in keys {
      tab.type("Page", "9")  // so that a warning that's left over would show
      tab.type("Page", "{first}{second}")
      warnings = tab.texts(css("dialog .warning")).map(text => Text(text.cut('.').0))
      tab.click("Record it")
      saved = pages_printed(paper)
      expect warnings == saved.filter(page => page > 5).map(page => "Page {page} is too far back")

      for page in saved {
        tab.click("Strike out Nawada, page {page}")
        tab.type("Why", "To try again.")
        tab.click("Strike it out")
        tab.click("Record #1 in Nawada")
      }
    }
  })
}

type Digit = Int where 0 <= it <= 9

const hindi_digits: [Str] = ["०", "१", "२", "३", "४", "५", "६", "७", "८", "९"]

test "a search for a number goes by its value, whichever way each digit is typed" (
  digits: List<(Digit, Bool)>,
) {
  var number = 0, search = "#"
  for (digit, is_hindi) in digits[..min(digits.size, 18)] {  // No more would fit in an Int.
    number = number * 10 + digit
    search.add(if is_hindi { "{hindi_digits[digit]}" } else { "{digit}" })
  }

  complaint = complaint_with([ran("gaya", 1)])
  expect Search(search).finds(number, complaint) == not digits.is_empty()
  expect not Search(search).finds(number + 1, complaint)
}

test "every other place that takes a page or a complaint's number reads Hindi digits"
    with test_tabs {
  play(() => {
    tab = small_paper().meera.open_tab("/bureaus")
    tab.click("Add an edition to Capital")
    tab.type("Name", "Ara")
    tab.type("Corrections page, if it has one", "१४")
    tab.click("Add edition")
    expect tab.is_visible("Corrections on page 14")
    tab.click("Change Ara")
    tab.click("Move corrections page")
    tab.type("New page, or blank for none", "३८")
    tab.click("Move page")
    expect tab.is_visible("Corrections on page 38 from 2 Mar 2027")

    tab.visit("/new-complaint")
    tab.type("Headline, as printed", "Flood")
    tab.type("Page", "२०")
    tab.type("What the reader says is wrong", "It's wrong.")
    tab.click("Pass it on")
    tab.click("List more editions")
    tab.type("Page in Patna", "६९")
    tab.click("Add to the list")
    expect tab.texts(css(".fact p"))
      == ["Error on page 20, 1 Mar 2027", "Error on page 69, 1 Mar 2027"]

    tab.visit("/complaints/१")
    expect tab.texts(css("h1")) == ["Flood"]
  })
}
