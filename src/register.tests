import test_tabs { css }
import server/scenarios { wait }
import ./helpers { Paper, busy_paper, details, pass_on, ran_in, small_paper }
import ./intake { Details }
import ./likeness
import ./main { play }

with scenarios

test "the register lists every complaint, newest first, and can be narrowed" with test_tabs {
  play(() => {
    tab = busy_paper().sunita.open_tab("/complaints")
    expect tab.texts(css("tbody tr")) == [
      "Flood #5 Awaiting wording Standards desk 1 Mar 2027",
      "Rally size #4 Resolved as #3 Magadh bureau 1 Mar 2027",
      "Rally #3 Resolved 1 of 1 Capital bureau 1 Mar 2027",
      "Exam #2 Being corrected 0 of 2 Capital bureau 1 Mar 2027",
      "Bridge #1 Being corrected 1 of 3 Magadh bureau 1 Mar 2027",
    ]

    tab.type(css("input[type=search]"), "rally")
    wait(1s)
    expect tab.texts(css("tbody a")) == ["Rally size", "Rally"]
    tab.visit("/complaints?filter=stage:being_corrected,stage:awaiting_wording&sort=number")
    expect tab.texts(css("tbody a")) == ["Bridge", "Exam", "Flood"]
  })
}

test "the second page starts where the first one ends" {
  play(() => {
    paper = small_paper()
    for i in 1..=12 { _ = pass_on(paper.ravi, "Story {i}", ran_in(paper.gaya, 1)) }
    second = paper.ravi.send(Server.register.list(Query { page: 2, page_size: 10 }))
    expect second.total == 12 and second.rows.map(it => it.number) == [2, 1]
  })
}

// Every complaint is as long as it can be, and ends with the word that's searched for.
fn paper_with_long_complaints(count: Int) -> Paper {
  paper = small_paper()
  long = Details { ..details("Bridge"), problem: "{"पाल ".repeat(498)}culvert" }
  for _ in 0..count {
    _ = paper.ravi.send(Server.intake.pass_on(long, ran_in(paper.gaya, 1)))
  }

  paper
}

// A scene stops a request that has used up its CPU time, which it measures in steps.
test "a long search doesn't tie the server up" {
  play(() => {
    search = "culvert ".repeat(200_000)
    found = paper_with_long_complaints(300).ravi.send(Server.register.list(Query { search }))
    expect found.total == 300
  })
}

// Each is about as long as a request can be.
table long_search(kind: Int) -> Text {
  0    => "culvert CULVERT पाल ".repeat(60_000)
  1    => "\u{95b}".repeat(500_000)
  else => "#{"०".repeat(500_000)}"
}

test "no kind of long search ties up either route that searches the complaints" {
  (kind, is_for_joining) = (each(0..3), each(false, true))
  play(() => {
    (meera, search) = (paper_with_long_complaints(300).meera, long_search(kind))
    is_found = if is_for_joining {
      not meera.send(Server.likeness.candidates(1, search)).is_empty()
    } else {
      meera.send(Server.register.list(Query { search })).total > 0
    }

    expect is_found == (kind == 0)
  })
}
