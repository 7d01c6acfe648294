// How a search is compared with what's saved. Hindi keyboards type a letter such as ड़ either as one
// character or as a letter and a dot, and text is saved as it was typed.
import text_search
import unicode
import ./numbers { TypedNumber }

// NFC splits these into a letter and a dot. They're put together again, or राज would be found in
// राज़.
const dotted_letters = "\u{958}\u{959}\u{95a}\u{95b}\u{95c}\u{95d}\u{95e}\u{95f}"

// Looks just like `text`, and is the same whichever way its letters were typed.
pub fn standard_form(text: Str) -> Text {
  var standard = unicode.nfc(text)
  for letter in dotted_letters.chars {
    standard = standard.replace(unicode.nfc("{letter}"), "{letter}")
  }

  standard
}

// A search for # and a number, and nothing else, is for the complaint with that number.
pub fn complaint_number(search: Str) -> Int? {
  TypedNumber.read(try search.trim().strip_prefix("#"))?.value
}

// A search's words, each once. They're prepared apart from the texts that they're looked for in, so
// that a long search isn't worked through again for every one.
pub type Words { folded: List<Text> }

pub fn Words.new(search: Str) -> Words {
  var folded = List<Text>(), known = Set<Text>()
  if search.is_blank() { return Words { folded } }

  standard = standard_form(search)
  for typed in standard.words() {
    word = text_search.fold(typed)
    if known.add(word) { folded.push(word) }
  }

  Words { folded }
}

pub fn Words.are_all_in(self, text: Str) -> Bool {
  if @folded.is_empty() { return true }
  folded_text = text_search.fold(standard_form(text))
  @folded.all(word => folded_text.contains(word))
}

expect not Words("गाँव").are_all_in("गांव") and not Words("गांव").are_all_in("गाँव")
expect not Words("राज").are_all_in(each("रा\u{95b}", "राज\u{93c}"))

// Keyboards also differ in whether the dot comes before or after a halant.
expect Words("\u{95e}\u{94d}त").are_all_in("फ\u{94d}\u{93c}त")
