// Which complaints a search finds, on Complaints and in "Join to another".
import ../share/searching { Words }
import ./complaint { Complaint }

// A search such as "#12" finds a complaint by its number. Any other has to have all its words in
// the headline or in what the reader said.
pub type Search = by_number(Int) | by_words(Words)

pub fn Search.new(typed: Str) -> Search {
  if searching.complaint_number(typed) is some(number) { return :by_number(number) }
  :by_words(Words(typed))
}

pub fn Search.finds(self, number: Int, complaint: Complaint) -> Bool {
  match self {
    :by_number(wanted) => wanted == number
    :by_words(words) => words.are_all_in("{complaint.report.headline} {complaint.report.problem}")
  }
}
