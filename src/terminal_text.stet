// Makes the user's text fit to print.
import unicode

// Uses JSON's escapes for what a terminal wouldn't show, since values may differ in just that.
pub fn escape_hidden(text: Str) -> Text {
  var shown = ""
  for char in text.chars {
    if unicode.is_printable(char) and not unicode.is_default_ignorable(char) {
      shown.push_char(char)
    } else {
      for unit in "{char}".to_utf16() { shown.add("\\u{unit.hex(4)}") }
    }
  }

  shown
}
