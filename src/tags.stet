// Says which spellings are the same identifying tag.
import unicode

// A sequencer can't tell "acgt " from "ACGT", so neither may we.
pub fn tag_key(tag: Str) -> Text { unicode.name_key(without_invisibles(tag)) }

// Pasted text can hold a byte order mark or a zero-width space, which nobody would see.
fn without_invisibles(tag: Str) -> Text {
  var visible = ""
  for character in tag.chars {
    if not unicode.is_default_ignorable(character) { visible.push_char(character) }
  }

  visible
}
