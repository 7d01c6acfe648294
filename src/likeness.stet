// Finding the complaint that a new one may be a duplicate of.
import unicode
import server/backend { Staff, User }
import ./access
import ./complaint { Complaint, Stage }
import ./complaint_search { Search }
import ./duplicates { Replacement }
import ./history
import ./rulings { Basis }
import ./state { State }

// The duplicate by which a candidate was found.
pub data Lead { number: Int, headline: Text }

// `would_add` has the appearances that joining would add to this candidate's list, and
// `would_replace` has the words that the editor has to confirm first.
pub data Candidate {
  basis: Basis,
  stage: Stage,
  is_likely: Bool,
  found_by: Lead?,
  would_add: List<Text>,
  would_replace: Replacement?,
}

const candidates_shown = 5

// Each complaint that isn't joined stands for its duplicates too. Those that were turned down come
// after the rest.
export query candidates(staff: Staff, db: State, number: Int, search: Text) -> List<Candidate> {
  duplicate = access.complaint(db, access.viewer(db, User.of_staff(staff)), number)
  words = headline_words(duplicate.report.headline)
  wanted = if search.is_blank() { none } else { some(Search(search)) }
  var active = List<Hit>(), turned_down = List<Hit>()
  for row in db.complaints.all() {
    other = row.value()
    if row.key() == number or other.handling is :joined(_) { continue }
    found = match wanted {
      some(typed) => search_hit(db, row.key(), other, words, typed)
      none => suggestion(db, row.key(), other, words)
    }

    hit = found else continue
    if other.handling is :active { active.push(hit) } else { turned_down.push(hit) }
  }

  (likeliest(active) + likeliest(turned_down)).map(hit => {
    main = db.complaint(hit.number)
    unlisted = duplicate.appearances.filter(it => not main.appearances.has(it))
    Candidate {
      basis: rulings.basis(db, hit.number, main),
      stage: main.stage(),
      is_likely: hit.percent >= 50,
      found_by: hit.lead.map(it => Lead { number: it, headline: db.complaint(it).report.headline }),
      would_add: unlisted.map(it => history.place(db, it)),
      would_replace: duplicates.replacement(duplicate, main),
    }
  })
}

// `percent` is how alike the closest of its headlines is, counting its duplicates'.
data Hit { number: Int, percent: Int, lead: Int? }

// None if it was turned down. A duplicate is only named if its headline is closer than `main`'s
// own.
fn suggestion(db: State, number: Int, main: Complaint, words: Set<Text>) -> Hit? {
  if main.handling is :dismissed(_) { return none }
  joined = db.duplicates_of(number)
  scores = Scores(db, main, joined, words)
  closer = joined.filter(it => scores.duplicates[it] > scores.own)
  Hit { number, percent: scores.best(), lead: scores.closest_of(closer) }
}

// None unless the search finds `main` or one of its duplicates. Only one that it finds is named.
fn search_hit(db: State, number: Int, main: Complaint, words: Set<Text>, search: Search) -> Hit? {
  joined = db.duplicates_of(number)
  found = joined.filter(it => search.finds(it, db.complaint(it)))
  if found.is_empty() and not search.finds(number, main) { return none }
  scores = Scores(db, main, joined, words)
  Hit { number, percent: scores.best(), lead: scores.closest_of(found) }
}

// How alike a complaint's headline is to the open one's, and each of its duplicates', in percent.
data Scores { own: Int, duplicates: Map<Int, Int> }

fn Scores.new(db: State, main: Complaint, joined: [Int], words: Set<Text>) -> Scores {
  Scores {
    own: score(main, words),
    duplicates: Map.of(joined, it => (it, score(db.complaint(it), words))),
  }
}

fn score(complaint: Complaint, words: Set<Text>) -> Int {
  percent_shared(words, headline_words(complaint.report.headline))
}

fn Scores.best(self) -> Int { max(@own, @duplicates.values().max() else @own) }

// Of two duplicates that are as close, it's the newer.
fn Scores.closest_of(self, numbers: [Int]) -> Int? { numbers.max_by(it => (@duplicates[it], it)) }

// Of two that are as likely, the newer comes first.
fn likeliest(hits: [Hit]) -> List<Hit> {
  var best = hits.sorted_by(it => (-it.percent, -it.number))
  best.truncate(candidates_shown)
  best
}

// Nearly every headline has one of these, so they say nothing about which story it is.
const filler: [Str] = [
  "का", "की", "के", "को", "में", "से", "पर", "ने", "और", "है", "a", "at", "for", "in", "of", "on", "the",
  "to",
]

fn headline_words(headline: Str) -> Set<Text> {
  var spaced = unicode.name_key(headline)
  for mark in [",", ":", ";", "?", "!", "।", "'", "\"", "‘", "’"] {
    spaced = spaced.replace(mark, " ")
  }

  Set.of(spaced.words().list().filter(word => not filler.has(word)).map(word => Text(word)))
}

// Editions cut a headline to fit, so this goes by the shorter of the two.
fn percent_shared(first: Set<Text>, second: Set<Text>) -> Int {
  var shared = 0
  for word in first {
    if second.has(word) { shared += 1 }
  }

  100 * shared / max(1, min(first.size, second.size))
}
