import server/scenarios
import ./helpers { pass_on, ran_in, small_paper }
import ./main { play }
import ./files
import ./intake

with scenarios

test "a bureau's notes can't make a file grow until it won't open" {
  play(() => {
    paper = small_paper()
    number = pass_on(paper.sunita, "Bridge", ran_in(paper.gaya, 3))
    var sizes = List<Int>()
    for _ in 0..2 {
      for _ in 0..150 {
        paper.ravi.send(Server.intake.add_note(number, "न".repeat(2_000)))
      }

      sizes.push(paper.meera.post_call(Server.files.open(number)).body.size)
    }

    expect sizes[0] <= sizes[1] < sizes[0] + 100
  })
}
