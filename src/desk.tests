import test_tabs { css }
import server/scenarios { becomes_true, wait }
import ./account { signed_in }
import ./helpers { busy_paper, small_paper }
import ./main { play }
import ./people { invited }

with scenarios

test "an editor's desk counts and names what's owed, buried and waiting" with test_tabs {
  play(() => {
    paper = busy_paper()
    wait(24h)
    tab = paper.meera.open_tab("/")
    expect tab.texts(css(".stats > div"))
      == ["Awaiting wording 1", "Printings owed 4", "Of those, buried 1", "Resolved 1"]
    expect tab.texts(css("[aria-label='Still to be printed'] li")) == [
      "Bridge #1 · Magadh bureau · 2 days ago 1 of 3 Gaya: buried Nawada",
      "Exam #2 · Capital bureau · 2 days ago 0 of 2 Gaya Patna: old wording",
    ]
    expect tab.attribute(css("li:first-child progress"), "value") == "1"
    expect tab.texts(css("[aria-label='Waiting for your ruling'] li"))
      == ["Flood #5 · Standards desk · 2 days ago"]
  })
}

test "a bureau's desk has only what its own editions owe, until it's printed" with test_tabs {
  play(() => {
    paper = busy_paper()
    wait(24h)
    (tab, editor) = (paper.ravi.open_tab("/"), paper.meera.open_tab("/"))
    expect tab.texts(css(".job h3")) == ["Bridge #1", "Exam #2"]
      and tab.is_visible("3 printings owed")
    expect tab.texts(css(".job blockquote")) == ["The cost is ₹12 crore.", "Second"]
    expect tab.texts(css(".job li > .row")) == ["Gaya Buried", "Nawada Owed", "Gaya Owed"]
    expect tab.texts(css(".summaries li")) == [
      "Rally size #4 · Magadh bureau · 2 days ago Resolved as #3",
      "Bridge #1 · Magadh bureau · 2 days ago Being corrected",
    ]

    tab.click("Record #2 in Gaya")
    tab.type("Page", "2")
    tab.click("Record it")
    expect tab.has_text(css(".toast"), "Gaya's printing is recorded.")
    expect tab.texts(css(".job h3")) == ["Bridge #1"] and tab.is_visible("2 printings owed")
    expect becomes_true(15s, () => editor.texts(css(".stats dd")) == ["1", "3", "1", "1"])
  })
}

test "each empty desk says what to do next" with test_tabs {
  play(() => {
    expect signed_in("admin").open_tab("/").is_visible("Set up bureaus")
    paper = small_paper()
    expect not paper.meera.open_tab("/").is_visible("Set up bureaus")
    expect paper.ravi.open_tab("/").is_visible("Your editions owe no corrections.")

    _ = helpers.bridge_story(paper)
    newcomer = invited("Nitin").0.open_tab("/")
    expect newcomer.has_text(css(".empty"), "You aren't posted to a bureau yet.")
    expect not newcomer.received_text().contains("Bridge")
  })
}
