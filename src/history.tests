import test_tabs { css }
import server/scenarios { becomes_true }
import ./helpers { file, pass_on, ran_in, small_paper }
import ./main { play }
import ./files
import ./intake

with scenarios

test "a bureau's notes can't make a file grow until it won't open" {
  play(() => {
    paper = small_paper()
    number = pass_on(paper.sunita, "Bridge", ran_in(paper.gaya, 3))
    var sizes = List<Int>()
    for _ in 0..2 {
      for _ in 0..150 {
        paper.ravi.send(Server.intake.add_note(number, "न".repeat(2_000)))
      }

      sizes.push(paper.meera.post_call(Server.files.open(number)).body.size)
    }

    expect sizes[0] <= sizes[1] < sizes[0] + 100
  })
}

test "every line of a long history can be read, once, even as more are added" with test_tabs {
  play(() => {
    paper = small_paper()
    number = pass_on(paper.ravi, "Bridge", ran_in(paper.gaya, 3))
    for i in 1..=99 { paper.ravi.send(Server.intake.add_note(number, "{i}")) }
    expect file(paper.sunita, number).history.size == 100
    expect paper.sunita.open_tab("/complaints/1").count(css("aside [aria-expanded]")) == 0

    for i in 100..=200 { paper.ravi.send(Server.intake.add_note(number, "{i}")) }
    tab = paper.sunita.open_tab("/complaints/1")
    expect tab.count(css(".history li")) == 100
    tab.click("101 earlier lines")
    tab.click("1 earlier line")
    paper.ravi.send(Server.intake.add_note(number, "201"))
    newest_first = List.filled_by(201, i => Text("{201 - i}"))
    expect becomes_true(15s, () => tab.texts(css(".history blockquote")) == newest_first)
    expect tab.texts(css(".history p"))[201..]
      == ["Ravi passed it on. The reader saw it in Gaya, page 3, 27 Feb 2027."]

    for (count, size) in [(Int.min_value(), 0), (0, 0), (Int.max_value(), 100)] {
      expect paper.ravi.send(Server.files.earlier_history(number, count)).lines.size == size
    }
  })
}
