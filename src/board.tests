import calls { Edit }
import test_tabs { css }
import server/scenarios
import ./helpers { busy_paper, record, standings }
import ./main { play }
import ./setup { EditionDetails }

with scenarios

test "the board shows what each edition owes, with the oldest error first" with test_tabs {
  play(() => {
    paper = busy_paper()
    _ = paper.meera.send(Server.setup.add_edition(paper.capital, "Ara", none))
    tab = paper.sunita.open_tab("/editions")
    expect tab.is_visible("Editions that owe a correction: 3 of 4.")
    expect tab.texts(css("tbody tr")) == [
      "Gaya Magadh 2 1 0 10 days ago Buried Due 4 Mar 2027 Bridge Owed Due 5 Mar 2027 Exam",
      "Patna Capital 1 0 0 5 days ago Old wording Due 5 Mar 2027 Exam",
      "Nawada Magadh 1 0 0 3 days ago Owed Due 4 Mar 2027 Bridge",
      "Ara Capital 0 0 0 Nothing owed",
    ]
  })
}

test "an edition that changes bureau takes what it owes with it" {
  play(() => {
    paper = busy_paper()
    was = EditionDetails { name: "Nawada", bureau_id: paper.magadh }
    move = Edit.of(was, EditionDetails { ..was, bureau_id: paper.capital })
    _ = paper.meera.send(Server.setup.edit_edition(paper.nawada, move))
    expect record(paper.ravi, 1, paper.nawada, 1) fails e and e.kind is :forbidden
    record(paper.sunita, 1, paper.nawada, 1)
    expect standings(paper, 1).has("Nawada corrected")
  })
}
