import test_tabs { css }
import server/scenarios
import ./complaint { Headline }
import ./helpers {
  Paper, bridge_paper, file, found, join, pass_on, ran_in, small_paper, texts_at, turn_down,
}
import ./main { play }

fn likeness(first: Str, second: Str) -> Int {
  percent_shared(headline_words(first), headline_words(second))
}

test "headlines are alike by the words that matter" {
  expect likeness("फल्गु पुल पर 120 करोड़ खर्च, जांच होगी", "फल्गु पुल की जांच") == 100
  expect likeness("Bridge cost doubles", "BRIDGE: cost of steel up") == 66
  expect likeness("गया में बारिश की आशंका", "पटना में छात्रों की रैली") == 0
  expect likeness("?", "?") == 0
}

// ## Finding a story by its duplicates

const offer_rows = ".candidates li"

fn bridge_found_by(duplicate: Str) -> Text {
  "Bridge Being corrected The figure is wrong. Found by its duplicate {duplicate}. "
    + "Joining adds nothing to its list. Join to #1"
}

test "a duplicate's headline or number leads to the complaint that it joined"
    with scenarios, test_tabs {
  play(() => {
    setu = "Ganga setu cost doubles"
    paper = bridge_paper(others: [setu, setu, "Exam", "Flood", "Rally", "Strike", "Budget"])
    join(paper.meera, 2, 1)
    tab = paper.meera.open_tab("/complaints/3")
    expect tab.texts(css(".notice p"))
      == ["This may be a duplicate of #1, “Bridge”, like #2, “{setu}”."]

    tab.click("Compare")
    offer = bridge_found_by("#2, “{setu}”")
    expect tab.texts(css(offer_rows)).first() == offer
    for search in ["Ganga setu", "#2", "#२"] { expect found(tab, search, offer_rows) == [offer] }
    tab.click("Join to #1")
    expect file(paper.meera, 3).joined_to?.number == 1
  })
}

test "a chain of joins is offered once, and then a match that was turned down"
    with scenarios, test_tabs {
  play(() => {
    paper = bridge_paper(others: ["Ganga setu", "Setu cost", "Setu toll", "Exam date"])
    join(paper.meera, 2, 3)
    join(paper.meera, 3, 1)
    turn_down(paper.meera, 4)
    tab = paper.meera.open_tab("/complaints/5")
    tab.click("Join to another")
    turned_down =
      "Setu toll Not upheld The figure is wrong. #4 was turned down, so nothing can join it."
    expect found(tab, "setu", offer_rows) == [bridge_found_by("#3, “Setu cost”"), turned_down]
    expect tab.texts(css(".candidates button")) == ["Join to #1"]
    expect found(tab, "#4", offer_rows) == [turned_down] and tab.count(css("dialog .empty")) == 0
    expect found(tab, "", offer_rows).size == 1

    tab.visit("/complaints/1")
    tab.click("Join to another")
    expect found(tab, "#2", offer_rows) == [] and tab.is_visible("No other complaint matches.")
  })
}

test "a story that was turned down is found by its duplicate, and offered once it's reopened"
    with scenarios, test_tabs {
  play(() => {
    paper = bridge_paper()
    Paper { meera, ravi, sunita, gaya, patna, .. } = paper
    setu = pass_on(ravi, "Setu toll", ran_in(gaya, 3))
    join(meera, pass_on(sunita, "Toll rises", ran_in(patna, 1)), setu)
    turn_down(meera, setu)
    expect texts_at(sunita, "/", ".summaries li")
      == ["Toll rises #3 · Capital bureau · today Not upheld as #2"]

    tab = meera.open_tab("/complaints/{pass_on(sunita, "Toll rises", ran_in(patna, 1))}")
    expect tab.count(css(".notice")) == 0
    tab.click("Join to another")
    lead = "The figure is wrong. Found by its duplicate #3, “Toll rises”."
    expect found(tab, "rises", offer_rows)
      == ["Setu toll Not upheld {lead} #2 was turned down, so nothing can join it."]

    meera.send(Server.rulings.reopen(setu))
    expect found(tab, "rises", offer_rows)
      == ["Setu toll Awaiting wording {lead} Joining adds nothing to its list. Join to #2"]
    expect texts_at(meera, "/complaints/4", ".notice p")
      == ["This may be a duplicate of #2, “Setu toll”, like #3, “Toll rises”."]
  })
}

test "a match that was turned down is shown, however many others there are" with scenarios {
  play(() => {
    paper = bridge_paper(others: List.filled(12, Headline.of("Setu") else never))
    for number in 8..=13 { turn_down(paper.meera, number) }
    expect paper.meera.send(Server.likeness.candidates(1, "setu")).map(it => it.basis.number)
      == [7, 6, 5, 4, 3, 13, 12, 11, 10, 9]
  })
}

type Word = setu | exam | flood
type Number = Int where 1 <= it <= 14
type Step = join(Number, Number) | turn_down(Number)
type Steps = List<Step> where it.size <= 16

// Each headline is one word, so two are either alike or not at all. `end` is where its joins end.
data Filed { number: Int, word: Word, end: Int, is_turned_down: Bool = false }

fn Filed.is_found_by(self, search: Str) -> Bool {
  search == "" or search == @word.name or search == "#{@number}"
}

// The five likeliest stories that a search matches, and then five that were turned down.
fn plain_offers(filed: [Filed], own: Filed, search: Str) -> List<Text> {
  matches = filed.filter(it => it.is_found_by(search))
  stories = filed
    .filter(main => main.number != own.number and matches.any(it => it.end == main.number))
    .sorted_by(
      main => (filed.any(it => it.end == main.number and it.word == own.word), main.number)
    )
    .reversed()

  open = stories.filter(it => not it.is_turned_down).map(it => "#{it.number} awaiting_wording")
  closed =
    stories.filter(it => it.is_turned_down and search != "").map(it => "#{it.number} not_upheld")
  open[..min(open.size, 5)] + closed[..min(closed.size, 5)]
}

test "after any joins and refusals, every search offers what a plain list says" (
  steps: Steps,
  own_number: Number,
) with scenarios {
  set_time_limit(2m)
  play(() => {
    paper = small_paper()
    var filed = List<Filed>()
    for i in 0..14 {
      word = Word.all[i % 3]
      number = pass_on(paper.ravi, word.name, ran_in(paper.gaya, 3))
      filed.push(Filed { number, word, end: number })
    }

    opening: List<Step> = [:join(1, 2), :join(2, 6), :turn_down(14)]
    for step in opening + steps {
      {
        match step {
          :join(duplicate, main) => {
            join(paper.meera, duplicate, main)
            for edit it in filed {
              if it.end == duplicate { it.end = main }
            }
          }
          :turn_down(number) => {
            turn_down(paper.meera, number)
            filed[number - 1].is_turned_down = true
          }
        }
      } catch e {
        expect e.kind is :invalid
      }
    }

    own = filed[filed[own_number - 1].end - 1]
    for search in [Text("")] + Word.all.map(it => Text(it.name)) + filed.map(it => "#{it.number}") {
      offers = paper.meera.send(Server.likeness.candidates(own.number, search))
      expect offers.map(it => "#{it.basis.number} {it.stage.name}")
        == plain_offers(filed, own, search)
      for offer in offers {
        story = filed.filter(it => it.end == offer.basis.number)
        expect offer.is_likely == story.any(it => it.word == own.word)

        leads = story.filter(it => it.number != it.end and it.is_found_by(search))
        if offer.found_by is some(lead) {
          expect leads.any(it => it.number == lead.number and it.word.name == lead.headline)
        } else if search != "" {
          expect leads.is_empty()
        }
      }
    }
  })
}
