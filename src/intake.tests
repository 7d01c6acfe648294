import server/scenarios { anonymous }
import ./helpers { details, file, march, pass_on, ran_in, small_paper }
import ./main { play }
import ./people { invited }

with scenarios

test "complaints are numbered in turn, and only their own bureau and editors see the reader" {
  play(() => {
    paper = small_paper()
    expect pass_on(paper.ravi, "Bridge", ran_in(paper.gaya, 3)) == 1
    expect pass_on(paper.meera, "Exam", ran_in(paper.gaya, 3)) == 2

    expect file(paper.ravi, 1).letter.reader?.contact == "98350 12345"
    expect file(paper.meera, each(1, 2)).letter.reader?.contact == "98350 12345"
    expect file(paper.sunita, 1).letter.reader is none
    expect file(paper.ravi, 2).letter.reader is none
    expect [1, 2].map(number => file(paper.sunita, number).letter.source)
      == ["Magadh bureau", "Standards desk"]
  })
}

test "a story can't have run tomorrow, or in an edition that doesn't exist" {
  play(() => {
    paper = small_paper()
    expect pass_on(paper.ravi, "Bridge", ran_in(paper.gaya, 3, march(2))) fails e
      and e.message == "That day's paper hasn't come out yet."
    expect pass_on(paper.ravi, "Bridge", ran_in("nowhere", 3)) fails e and e.kind is :not_found
    expect pass_on(paper.ravi, "Bridge", ran_in(paper.gaya, 3, march(1))) == 1
  })
}

test "a visitor, or someone with no bureau, can't read a complaint or make one" {
  play(() => {
    (paper, (newcomer, _)) = (small_paper(), invited("Nitin"))
    number = pass_on(paper.ravi, "Bridge", ran_in(paper.gaya, 3))
    expect file(anonymous(), number) fails e and e.kind is :signed_out
    expect file(newcomer, number) fails e and e.message.contains("aren't posted to a bureau")
    expect pass_on(newcomer, "Exam", ran_in(paper.gaya, 3)) fails e and e.kind is :forbidden
  })
}
