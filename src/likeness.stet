// Finding the complaint that a new one may be a duplicate of.
import unicode
import server/backend { Staff, User }
import ../share/searching { Words }
import ./access
import ./complaint { Complaint, Stage }
import ./duplicates { Replacement }
import ./history
import ./rulings { Basis }
import ./state { State }

// The duplicate by which a candidate was found.
pub data Lead { number: Int, headline: Text }

// `would_add` has the appearances that joining would add to this candidate's list, and
// `would_replace` has the words that the editor has to confirm first.
pub data Candidate {
  basis: Basis,
  stage: Stage,
  is_likely: Bool,
  found_by: Lead?,
  would_add: List<Text>,
  would_replace: Replacement?,
}

const candidates_shown = 5

// Each complaint that isn't joined stands for its duplicates too. Those that were turned down only
// come up in a search, and after the rest.
export query candidates(staff: Staff, db: State, number: Int, search: Text) -> List<Candidate> {
  duplicate = access.complaint(db, access.viewer(db, User.of_staff(staff)), number)
  words = headline_words(duplicate.report.headline)
  wanted = if search.is_blank() { none } else { some(Search(search)) }
  var active = List<Hit>(), turned_down = List<Hit>()
  for row in db.complaints.all() {
    other = row.value()
    if row.key() == number or other.handling is :joined(_) { continue }
    if other.handling is :dismissed(_) and wanted is none { continue }
    hit = hit_on(db, row.key(), other, wanted, words) else continue
    if other.handling is :active { active.push(hit) } else { turned_down.push(hit) }
  }

  (likeliest(active) + likeliest(turned_down)).map(hit => {
    main = db.complaint(hit.number)
    unlisted = duplicate.appearances.filter(it => not main.appearances.has(it))
    Candidate {
      basis: rulings.basis(db, hit.number, main),
      stage: main.stage(),
      is_likely: hit.percent >= 50,
      found_by: hit.lead.map(it => Lead { number: it, headline: db.complaint(it).report.headline }),
      would_add: unlisted.map(it => history.place(db, it)),
      would_replace: duplicates.replacement(duplicate, main),
    }
  })
}

// `percent` is how alike the closest of its headlines is, counting its duplicates'.
data Hit { number: Int, percent: Int, lead: Int? }

// None if there's a search, and it matches neither `main` nor any of its duplicates. With no
// search, a duplicate is only named if its headline is closer than `main`'s own.
fn hit_on(db: State, number: Int, main: Complaint, wanted: Search?, words: Set<Text>) -> Hit? {
  joined = db.duplicates_of(number)
  var leads = copy joined
  if wanted is some(search) {
    leads.retain(it => search.finds(it, db.complaint(it)))
    if leads.is_empty() and not search.finds(number, main) { return none }
  }

  own = percent_shared(words, headline_words(main.report.headline))
  percents = Map.of(
    joined,
    it => (it, percent_shared(words, headline_words(db.complaint(it).report.headline))),
  )
  if wanted is none { leads.retain(it => percents[it] > own) }
  Hit {
    number,
    percent: max(own, percents.values().max() else own),
    lead: leads.max_by(it => (percents[it], it)),
  }
}

// Of two that are as likely, the newer comes first.
fn likeliest(hits: [Hit]) -> List<Hit> {
  var best = hits.sorted_by(it => (-it.percent, -it.number))
  best.truncate(candidates_shown)
  best
}

// A search such as "#12" finds a complaint by its number. Any other has to have all its words in
// the headline or in what the reader said.
pub type Search = by_number(Int) | by_words(Words)

pub fn Search.new(typed: Str) -> Search {
  if searching.complaint_number(typed) is some(number) { return :by_number(number) }
  :by_words(Words(typed))
}

pub fn Search.finds(self, number: Int, complaint: Complaint) -> Bool {
  match self {
    :by_number(wanted) => wanted == number
    :by_words(words) => words.are_all_in("{complaint.report.headline} {complaint.report.problem}")
  }
}

// Nearly every headline has one of these, so they say nothing about which story it is.
const filler: [Str] = [
  "का", "की", "के", "को", "में", "से", "पर", "ने", "और", "है", "a", "at", "for", "in", "of", "on", "the",
  "to",
]

fn headline_words(headline: Str) -> Set<Text> {
  var spaced = unicode.name_key(headline)
  for mark in [",", ":", ";", "?", "!", "।", "'", "\"", "‘", "’"] {
    spaced = spaced.replace(mark, " ")
  }

  Set.of(spaced.words().list().filter(word => not filler.has(word)).map(word => Text(word)))
}

// Editions cut a headline to fit, so this goes by the shorter of the two.
fn percent_shared(first: Set<Text>, second: Set<Text>) -> Int {
  var shared = 0
  for word in first {
    if second.has(word) { shared += 1 }
  }

  100 * shared / max(1, min(first.size, second.size))
}
