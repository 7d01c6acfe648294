// Finding the complaint that a new one may be a duplicate of.
import unicode
import server/backend { Staff, User }
import ../share/numbers { TypedNumber }
import ../share/searching { Words }
import ./access
import ./complaint { Complaint, Stage }
import ./duplicates { Replacement }
import ./history
import ./rulings { Basis }
import ./state { State }

// `would_add` has the appearances that joining would add to this candidate's list, and
// `would_replace` has the words that the editor has to confirm first.
pub data Candidate {
  basis: Basis,
  stage: Stage,
  is_likely: Bool,
  would_add: List<Text>,
  would_replace: Replacement?,
}

const candidates_shown = 5

// The likeliest come first, and then the newest.
export query candidates(staff: Staff, db: State, number: Int, search: Text) -> List<Candidate> {
  duplicate = access.complaint(db, access.viewer(db, User.of_staff(staff)), number)
  words = headline_words(duplicate.report.headline)
  wanted = Search(search)
  var ranked = List<(Int, Int)>()
  for row in db.complaints.all() {
    other = row.value()
    if row.key() == number or other.handling is not :active { continue }
    if not wanted.finds(row.key(), other) { continue }
    ranked.push((percent_shared(words, headline_words(other.report.headline)), row.key()))
  }

  best = ranked.sorted().reversed()
  best[..min(best.size, candidates_shown)].map(((percent, main_number)) => {
    main = db.complaint(main_number)
    unlisted = duplicate.appearances.filter(it => not main.appearances.has(it))
    Candidate {
      basis: rulings.basis(db, main_number, main),
      stage: main.stage(),
      is_likely: percent >= 50,
      would_add: unlisted.map(it => history.place(db, it)),
      would_replace: duplicates.replacement(duplicate, main),
    }
  })
}

// A search such as "#12" finds a complaint by its number. Any other has to have all its words in
// the headline or in what the reader said.
pub type Search = by_number(Int) | by_words(Words)

pub fn Search.new(typed: Str) -> Search {
  if typed.trim().strip_prefix("#") is some(digits) and TypedNumber.read(digits) is some(number) {
    return :by_number(number.value)
  }

  :by_words(Words(typed))
}

pub fn Search.finds(self, number: Int, complaint: Complaint) -> Bool {
  match self {
    :by_number(wanted) => wanted == number
    :by_words(words) => words.are_all_in("{complaint.report.headline} {complaint.report.problem}")
  }
}

// Nearly every headline has one of these, so they say nothing about which story it is.
const filler: [Str] = [
  "का", "की", "के", "को", "में", "से", "पर", "ने", "और", "है", "a", "at", "for", "in", "of", "on", "the",
  "to",
]

fn headline_words(headline: Str) -> Set<Text> {
  var spaced = unicode.name_key(headline)
  for mark in [",", ":", ";", "?", "!", "।", "'", "\"", "‘", "’"] {
    spaced = spaced.replace(mark, " ")
  }

  Set.of(spaced.words().list().filter(word => not filler.has(word)).map(word => Text(word)))
}

// Editions cut a headline to fit, so this goes by the shorter of the two.
fn percent_shared(first: Set<Text>, second: Set<Text>) -> Int {
  var shared = 0
  for word in first {
    if second.has(word) { shared += 1 }
  }

  100 * shared / max(1, min(first.size, second.size))
}
