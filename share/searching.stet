// How a search is compared with what's saved. Hindi keyboards type a letter such as ड़ either as one
// character or as a letter and a dot, and text is saved as it was typed.
import text_search
import unicode

// NFC splits these into a letter and a dot. They're put together again, or राज would be found in
// राज़.
const dotted_letters = "\u{958}\u{959}\u{95a}\u{95b}\u{95c}\u{95d}\u{95e}\u{95f}"

// Looks just like `text`, and is the same whichever way its letters were typed.
pub fn standard_form(text: Str) -> Text {
  var standard = unicode.nfc(text)
  for letter in dotted_letters.chars {
    standard = standard.replace(unicode.nfc("{letter}"), "{letter}")
  }

  standard
}

pub fn has_all_words(text: Str, search: Str) -> Bool {
  if search.is_blank() { return true }
  folded = text_search.fold(standard_form(text))
  standard_form(search).words().list().all(word => folded.contains(text_search.fold(word)))
}

expect not has_all_words("गांव", "गाँव") and not has_all_words("गाँव", "गांव")
expect not has_all_words(each("रा\u{95b}", "राज\u{93c}"), "राज")

// Keyboards also differ in whether the dot comes before or after a halant.
expect has_all_words("फ\u{94d}\u{93c}त", "\u{95e}\u{94d}त")
