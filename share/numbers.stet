// A complaint's number as someone types it, in a search or in an address. Unlike `to_int`, this
// reads Hindi digits, as a form's fields do.
import unicode

pub data TypedNumber { value: Int }

pub TypedNumber is Shown, FromText {
  fn text(self) -> Text { "{@value}" }

  fn read(text: Str) -> TypedNumber? {
    var latin = ""
    for key in text.chars {
      latin.add(if unicode.digit_value(key) is some(digit) { "{digit}" } else { "{key}" })
    }

    TypedNumber { value: try latin.to_int() }
  }
}
