// People pick lots, grinders and the rest by sight, so names that read the same count as the same.
import unicode

// Leaves out invisible characters, and puts one plain space between words.
pub fn as_it_reads(name: Str) -> Text {
  var visible = ""
  for char in name.chars {
    if not unicode.is_default_ignorable(char) { visible.push_char(char) }
  }

  unicode.words(visible).join(" ")
}

pub fn key(name: Str) -> Text { unicode.name_key(as_it_reads(name)) }
