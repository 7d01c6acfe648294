// The data that earlier releases saved still opens, and means what it did.
import test_tabs
import server/scenarios
import ./account { signed_in }
import ./duplicates
import ./helpers {
  Paper, approve, deadlines, enter_day, entries_of, extend, join, list, march, on_march,
  overdue_count, pass_on, ran_in, ravis_desk, record, remove_day, standings, strike_out, tallies,
}
import ./main { play_from }
import ./setup

with scenarios

fn play_on_data(files: [(Str, [u8])], scene: fn()) {
  paths = files.map(it => "data/{it.0}")
  play_from(List.filled_by(paths.size, i => (paths[i][..], files[i].1)), scene)
}

// The small paper, as an earlier release saved it.
fn old_paper() -> Paper {
  meera = signed_in("meera")
  [capital, magadh] = meera.send(Server.setup.bureaus()) else panic("it has two bureaus")
  Paper {
    meera,
    ravi: signed_in("ravi"),
    sunita: signed_in("sunita"),
    magadh: magadh.id,
    capital: capital.id,
    gaya: magadh.editions[0].id,
    nawada: magadh.editions[1].id,
    patna: capital.editions[0].id,
  }
}

// ## Before deadlines

// The last release before deadlines wrote these in a scene. It had the small paper, with the bridge
// story's wording of 1 March, and Gaya's printing of 2 March on page 9.
const before_deadlines = embed "before_deadlines/"

test "an earlier release's wording has no deadlines, and its printing is no burial" with test_tabs {
  play_on_data(before_deadlines, () => {
    on_march(20)
    paper = old_paper()
    expect standings(paper, 1) == ["Gaya buried", "Nawada owed", "Patna owed"]
    expect deadlines(paper, 1) == [] and overdue_count(paper) == 0
    expect tallies(paper) == ["Capital 0, 0, 0", "Magadh 0, 0, 0"]

    approve(paper.meera, pass_on(paper.ravi, "Exam", ran_in(paper.gaya, 3)), days: 14)
    expect ravis_desk(paper) == [2, 1]
    approve(paper.meera, 1, "Second")
    expect deadlines(paper, 1) == ["Gaya 23/3", "Nawada 23/3", "Patna 23/3"]
    expect ravis_desk(paper) == [1, 2]
  })
}

test "nothing starts a deadline under such a wording, but a new printing can be a burial" {
  play_on_data(before_deadlines, () => {
    on_march(20)
    paper = old_paper()
    Paper { meera, ravi, gaya, nawada, .. } = paper
    list(meera, 1, ran_in(nawada, 1))
    approve(meera, pass_on(ravi, "Bridge cost", ran_in(gaya, 2)))
    join(meera, 1, 2)
    meera.send(Server.duplicates.separate(1, 2))
    join(meera, 2, 1)
    expect deadlines(paper, 1) == []
    expect extend(meera, 1, gaya, march(30)) fails e and e.kind is :invalid

    strike_out(ravi, 1, gaya, 9)
    record(ravi, 1, nawada, 9, march(3))
    on_march(30)
    expect entries_of(paper, paper.magadh) == ["3 #1 Nawada buried"]
  })
}

// ## Before days with no paper

// The last release before days with no paper wrote these in a scene. It had the small paper, with
// the bridge story due on 4 March.
const before_no_paper = embed "before_no_paper/"

test "an earlier release's deadlines move, and go back" {
  play_on_data(before_no_paper, () => {
    on_march(2)
    paper = old_paper()
    expect deadlines(paper, 1) == ["Gaya 4/3", "Nawada 4/3", "Patna 4/3"]
    enter_day(paper.meera, march(4))
    expect deadlines(paper, 1) == ["Gaya 5/3", "Nawada 5/3", "Patna 5/3"]
    remove_day(paper.meera, march(4))
    expect deadlines(paper, 1) == ["Gaya 4/3", "Nawada 4/3", "Patna 4/3"]
  })
}
