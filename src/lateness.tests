// Deadlines and the record together, in the eight cases that the owner gave.
import calls { Seen }
import test_tabs { css }
import server/scenarios { kill, move_clock, start }
import ./account { signed_in }
import ./board
import ./duplicates
import ./helpers {
  Paper, approve, april, bridge_paper, deadlines, entries_of, extend, february, file, hand_over,
  join, list, march, on_march, overdue_count, pass_on, ran_in, ravis_desk, record, standings,
  strike_out, tallies, unlist, wait_until,
}
import ./main { play, play_from }
import ./people { invited }
import ./printings { Run }
import ./setup

with scenarios

test "deadlines end while the server is stopped, and late printings still resolve it"
    with test_tabs {
  play(() => {
    paper = bridge_paper()
    expect deadlines(paper, 1) == ["Gaya 4/3", "Nawada 4/3", "Patna 4/3"]
    on_march(2)
    record(paper.sunita, 1, paper.patna, 1)
    wait_until(march(4), "23:59")
    expect overdue_count(paper) == 0 and tallies(paper) == ["Capital 0, 0, 0", "Magadh 0, 0, 0"]

    kill()
    on_march(5)
    start([])
    expect deadlines(paper, 1) == ["Gaya 4/3 +1", "Nawada 4/3 +1"] and overdue_count(paper) == 2
    expect tallies(paper) == ["Capital 1, 0, 0", "Magadh 0, 2, 0"]

    on_march(6)
    record(paper.ravi, 1, paper.gaya, 6, march(6))
    record(paper.ravi, 1, paper.nawada, 5, march(6))
    expect file(paper.meera, 1).stage is :resolved and tallies(paper)[1] == "Magadh 0, 2, 0"
  })
}

test "a burial moves no deadline, and counts until it's struck out" {
  play(() => {
    paper = bridge_paper()
    on_march(2)
    record(paper.ravi, 1, paper.gaya, 9)
    expect standings(paper, 1)[0] == "Gaya buried" and deadlines(paper, 1)[0] == "Gaya 4/3"
    on_march(4)
    record(paper.ravi, 1, paper.gaya, 2, march(4))

    on_march(5)
    expect tallies(paper)[1] == "Magadh 1, 1, 1"
    expect entries_of(paper, paper.magadh)
      == ["2 #1 Gaya buried", "4 #1 Gaya met", "4 #1 Nawada missed"]
    strike_out(paper.ravi, 1, paper.gaya, 9, "Typing slip")
    expect tallies(paper)[1] == "Magadh 1, 1, 0"
    expect entries_of(paper, paper.magadh)[0] == "2 #1 Gaya struck out by Ravi: Typing slip"
  })
}

test "a new wording keeps what was missed, which a paper in the old words can still meet"
    with test_tabs {
  play(() => {
    paper = bridge_paper()
    on_march(6)
    approve(paper.meera, 1, "Second", days: 2)
    expect deadlines(paper, 1) == ["Gaya 8/3", "Nawada 8/3", "Patna 8/3"]
    expect overdue_count(paper) == 0 and tallies(paper)[1] == "Magadh 0, 2, 0"

    on_march(7)
    paper.ravi.send(helpers.recording(paper.ravi, 1, paper.gaya, Run {
      date: march(3),
      page: 2,
      version: 1,
    }))

    expect tallies(paper)[1] == "Magadh 1, 1, 0"
    expect standings(paper, 1)[0] == "Gaya old_wording" and deadlines(paper, 1)[0] == "Gaya 8/3"
    strike_out(paper.ravi, 1, paper.gaya, 2)
    expect tallies(paper)[1] == "Magadh 0, 2, 0"
    on_march(9)
    expect tallies(paper)[1] == "Magadh 0, 4, 0"
  })
}

test "one printing can meet one appearance's deadline, and be buried for another" {
  play(() => {
    paper = bridge_paper()
    on_march(3)
    list(paper.meera, 1, ran_in(paper.gaya, 1, february(28)))
    expect deadlines(paper, 1)[0] == "Gaya 4/3"
    on_march(4)
    record(paper.ravi, 1, paper.gaya, 3, march(4))
    expect standings(paper, 1)[0] == "Gaya buried" and deadlines(paper, 1)[0] == "Gaya 6/3"
    on_march(5)
    expect deadlines(paper, 1)[0] == "Gaya 6/3"
    on_march(7)
    expect deadlines(paper, 1)[0] == "Gaya 6/3 +1"
    expect entries_of(paper, paper.magadh).filter(it => it.contains("Gaya"))
      == ["4 #1 Gaya buried", "4 #1 Gaya met", "6 #1 Gaya missed"]
  })
}

// extensions.tests has this case's refusals on 4 March, and its history.
test "an extended deadline is entered in the month that it ends in" {
  play(() => {
    paper = bridge_paper()
    on_march(4)
    extend(paper.meera, 1, paper.nawada, april(3))
    on_march(5)
    expect extend(paper.meera, 1, paper.gaya, march(20)) fails e and e.kind is :invalid
    expect tallies(paper)[1] == "Magadh 0, 1, 0"
    on_march(10)
    record(paper.ravi, 1, paper.nawada, 5, march(10))

    wait_until(april(4), "10:00")
    later = helpers.signed_in_again(paper)
    expect tallies(later)[1] == "Magadh 0, 1, 0" and tallies(later, april(1))[1] == "Magadh 1, 0, 0"
  })
}

test "entries outlast a change of bureau, a removal, a join and a separation" with test_tabs {
  play(() => {
    paper = bridge_paper()
    Paper { meera, capital, gaya, nawada, patna, .. } = paper
    on_march(3)
    hand_over(meera, nawada, capital)
    on_march(5)
    expect tallies(paper) == ["Capital 0, 2, 0", "Magadh 0, 1, 0"]

    hand_over(meera, gaya, capital)
    unlist(meera, 1, ran_in(patna, 1), "It didn't run.")
    approve(meera, pass_on(paper.ravi, "Bridge cost", ran_in(gaya, 3)), days: 5)
    join(meera, 1, 2)
    expect tallies(paper) == ["Capital 0, 2, 0", "Magadh 0, 1, 0"] and overdue_count(paper) == 0
    expect deadlines(paper, 1) == [] and deadlines(paper, 2) == ["Gaya 10/3", "Nawada 10/3"]

    on_march(8)
    meera.send(Server.duplicates.separate(1, 2))
    expect deadlines(paper, 1) == ["Gaya 11/3", "Nawada 11/3"]
    expect tallies(paper) == ["Capital 0, 2, 0", "Magadh 0, 1, 0"]
  })
}

test "appearances that end together count once, and one that's taken off in time doesn't"
    with test_tabs {
  play(() => {
    paper = bridge_paper()
    Paper { meera, ravi, nawada, .. } = paper
    list(meera, pass_on(ravi, "Exam", ran_in(nawada, 2, february(26))), ran_in(nawada, 2))
    approve(meera, 2, days: 1)
    expect ravis_desk(paper) == [2, 1]

    on_march(3)
    expect deadlines(paper, 2) == ["Nawada 2/3 +1"] and tallies(paper)[1] == "Magadh 0, 1, 0"
    expect ravi.send(Server.board.editions()).map(it => "{it.name} {it.owed} {it.overdue}")
      == ["Gaya 1 0", "Nawada 2 1", "Patna 1 0"]
    unlist(meera, 1, ran_in(paper.patna, 1), "It didn't run.")

    on_march(5)
    expect tallies(paper) == ["Capital 0, 0, 0", "Magadh 0, 3, 0"]
    expect paper.sunita.open_tab("/record/{paper.magadh}").count(css("tbody tr")) == 3
    newcomer = invited("Nitin").0
    for address in ["/record", "/record/{paper.magadh}"] {
      tab = newcomer.open_tab(address)
      expect tab.has_text(css("h1"), "You aren't posted to a bureau yet.")
        and not tab.is_visible("Record")
    }
  })
}

// The last release before deadlines wrote these in a scene. It had the small paper, with the bridge
// story's wording of 1 March, and Gaya's printing of 2 March on page 9.
const old_files = embed "before_deadlines/"

fn play_on_old_data(scene: fn()) { play_on_data(old_files, scene) }

pub fn play_on_data(files: [(Str, [u8])], scene: fn()) {
  paths = files.map(it => "data/{it.0}")
  play_from(List.filled_by(paths.size, i => (paths[i][..], files[i].1)), scene)
}

pub fn old_paper() -> Paper {
  meera = signed_in("meera")
  [capital, magadh] = meera.send(Server.setup.bureaus()) else panic("it has two bureaus")
  Paper {
    meera,
    ravi: signed_in("ravi"),
    sunita: signed_in("sunita"),
    magadh: magadh.id,
    capital: capital.id,
    gaya: magadh.editions[0].id,
    nawada: magadh.editions[1].id,
    patna: capital.editions[0].id,
  }
}

test "an earlier release's wording has no deadlines, and its printing is no burial" with test_tabs {
  play_on_old_data(() => {
    on_march(20)
    paper = old_paper()
    expect standings(paper, 1) == ["Gaya buried", "Nawada owed", "Patna owed"]
    expect deadlines(paper, 1) == [] and overdue_count(paper) == 0
    expect tallies(paper) == ["Capital 0, 0, 0", "Magadh 0, 0, 0"]

    approve(paper.meera, pass_on(paper.ravi, "Exam", ran_in(paper.gaya, 3)), days: 14)
    expect ravis_desk(paper) == [2, 1]
    approve(paper.meera, 1, "Second")
    expect deadlines(paper, 1) == ["Gaya 23/3", "Nawada 23/3", "Patna 23/3"]
    expect ravis_desk(paper) == [1, 2]
  })
}

test "nothing starts a deadline under such a wording, but a new printing can be a burial" {
  play_on_old_data(() => {
    on_march(20)
    paper = old_paper()
    Paper { meera, ravi, gaya, nawada, .. } = paper
    list(meera, 1, ran_in(nawada, 1))
    approve(meera, pass_on(ravi, "Bridge cost", ran_in(gaya, 2)))
    join(meera, 1, 2)
    meera.send(Server.duplicates.separate(1, 2))
    join(meera, 2, 1)
    expect deadlines(paper, 1) == []
    expect extend(meera, 1, gaya, march(30)) fails e and e.kind is :invalid

    strike_out(ravi, 1, gaya, 9)
    record(ravi, 1, nawada, 9, march(3))
    on_march(30)
    expect entries_of(paper, paper.magadh) == ["3 #1 Nawada buried"]
  })
}
