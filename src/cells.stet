// What the readers of the CSV's cells have in common.
import unicode

// The problem is a phrase for the recorder. Whoever reads the row adds its line.
pub data BadCell { problem: Text }

// Headings and markings are compared in this form, which leaves out how they happened to be typed.
pub fn spelling(words: Str) -> Text {
  var visible = ""
  for char in words.chars {
    if unicode.is_default_ignorable(char) { continue }
    visible.push_char(if unicode.category(char) is :dash_punctuation { '-' } else { char })
  }

  unicode.name_key(unicode.words(visible).join(" "))
}

pub fn looks_empty(text: Str) -> Bool { spelling(text).is_empty() }
