// How a label or a title looks to a reader, whichever characters it was typed with.
import unicode

pub fn is_blank(text: Str) -> Bool {
  text.char_list().all(c => c.is_space() or unicode.is_default_ignorable(c))
}

// Two labels are the same just when their keys are. A key is never stored or shown.
pub fn key(label: Str) -> Text {
  var visible = ""
  for c in label.chars {
    if not unicode.is_default_ignorable(c) { visible.push_char(c) }
  }

  unicode.words(visible).map(word => with_accents_apart(word)).join(" ")
}

// Normalizing the whole word would also merge letters that only look alike, such as K and the
// Kelvin sign.
fn with_accents_apart(word: Str) -> Text {
  var spelled = ""
  for letter in unicode.graphemes(word) {
    apart = unicode.nfd(letter)
    spelled.add(if apart.char_list().any(c => is_accent(c)) { apart } else { letter })
  }

  spelled
}

fn is_accent(c: Char) -> Bool { unicode.category(c) is :nonspacing_mark | :spacing_mark }
