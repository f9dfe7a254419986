// Says which spellings are the same identifying tag.
import unicode
import ./invisible { is_invisible, is_invisible_code }

// A sequencer can't tell "ac-gt " from "ACGT", so neither may we.
pub fn tag_key(tag: Str) -> Text { unicode.name_key(plain_spelling(tag)) }

// name_key lowers too, and in every alphabet, but it has no claim that says so.
fn plain_spelling(tag: Str) -> Text {
  claim result == spelling(tag)

  var kept = ""
  for character in tag.chars {
    if tells_tags_apart(character) { kept.push_char(character) }
  }

  prove utf8_chars(kept)
    == utf8_chars(tag).filter(code => not is_invisible_code(code) and not is_joiner_code(code))
  proof unicode.utf8_round_trips_text(kept)
  kept.lower_ascii()
}

// Customers join the halves of a dual tag with a plus, a hyphen, a space or nothing.
pub fn tells_tags_apart(character: Char) -> Bool {
  character is not '+' | '-' and not character.is_space() and not is_invisible(character)
}

// A tag's bytes, with A to Z lowered, and no invisible characters, spaces, pluses or hyphens.
pub spec fn spelling(tag: Str) -> [u8] {
  kept = utf8_chars(tag).filter(code => not is_invisible_code(code) and not is_joiner_code(code))
  unicode.utf8_of_chars(kept).map(byte => byte.lower_ascii())
}

// It's a plus, a hyphen, or a space of any width.
spec fn is_joiner_code(code: Int) -> Bool {
  code is 0x2b | 0x2d | 0x20 | 0xa0 | 0x1680 | 0x2000..=0x200a | 0x2028 | 0x2029 | 0x202f | 0x205f
    | 0x3000
}

pub proof fn one_spelling_has_one_key(a: Str, b: Str) {
  claim if spelling(a) == spelling(b) { tag_key(a) == tag_key(b) }
}
