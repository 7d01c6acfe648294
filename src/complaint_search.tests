import ./complaint { Headline, complaint_with, ran }

test "a search goes by all its words, or by a number" {
  var complaint = complaint_with([ran("gaya", 1)])
  complaint.report.headline = "पुल पर 120 करोड़ खर्च"
  expect Search(each("", "खर्च पुल", "wrong पुल", " #7", "120")).finds(7, complaint)
  expect not Search(each("पुल सड़क", "#120", "#", "पाल")).finds(7, complaint)
}

fn headed(headline: Headline) -> Complaint {
  var complaint = complaint_with([ran("gaya", 1)])
  complaint.report.headline = headline
  complaint
}

test "a hashtag is searched for like any other word" {
  expect Search("#MeToo").finds(7, headed("#MeToo rally fills the square"))
}

test "a complaint is found by its own headline, whatever that begins with" (rest: Text) {
  start = each("", "#", " #", "#1 ", "#१")
  headline = Headline.of("{start}पुल{rest}") else return
  expect Search(headline).finds(7, headed(headline))
}
