import ./complaint { Headline, complaint_with, ran }

fn likeness(first: Str, second: Str) -> Int {
  percent_shared(headline_words(first), headline_words(second))
}

test "headlines are alike by the words that matter" {
  expect likeness("फल्गु पुल पर 120 करोड़ खर्च, जांच होगी", "फल्गु पुल की जांच") == 100
  expect likeness("Bridge cost doubles", "BRIDGE: cost of steel up") == 66
  expect likeness("गया में बारिश की आशंका", "पटना में छात्रों की रैली") == 0
  expect likeness("?", "?") == 0
}

test "a search goes by all its words, or by a number" {
  var complaint = complaint_with([ran("gaya", 1)])
  complaint.report.headline = "पुल पर 120 करोड़ खर्च"
  expect Search(each("", "खर्च पुल", "wrong पुल", " #7", "120")).finds(7, complaint)
  expect not Search(each("पुल सड़क", "#120", "#", "पाल")).finds(7, complaint)
}

fn headed(headline: Headline) -> Complaint {
  var complaint = complaint_with([ran("gaya", 1)])
  complaint.report.headline = headline
  complaint
}

test "a hashtag is searched for like any other word" {
  expect Search("#MeToo").finds(7, headed("#MeToo rally fills the square"))
}

test "a complaint is found by its own headline, whatever that begins with" (rest: Text) {
  start = each("", "#", " #", "#1 ", "#१")
  headline = Headline.of("{start}पुल{rest}") else return
  expect Search(headline).finds(7, headed(headline))
}
