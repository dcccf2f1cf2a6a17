// People pick lots, grinders and the rest by sight, so names that read the same count as the same.
import text_search
import unicode

// Leaves out invisible characters, and puts one plain space between words.
pub fn as_it_reads(name: Str) -> Text {
  var visible = ""
  for char in name.chars {
    if not unicode.is_default_ignorable(char) { visible.push_char(char) }
  }

  unicode.words(visible).join(" ")
}

pub fn key(name: Str) -> Text { unicode.name_key(as_it_reads(name)) }

// For a lot's code or supplier, which may be pasted from a document that has dashes for hyphens.
pub fn lot_key(name: Str) -> Text { key(with_plain_hyphens(name)) }

// Whether a search for this word finds the text.
pub fn has_word(text: Str, word: Str) -> Bool {
  text_search.contains(with_plain_hyphens(text), with_plain_hyphens(word))
}

fn with_plain_hyphens(text: Str) -> Text {
  var plain = ""
  for char in text.chars {
    plain.push_char(if char is '\u{2010}'..='\u{2015}' | '\u{2212}' { '-' } else { char })
  }

  plain
}
