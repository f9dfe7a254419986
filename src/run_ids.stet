// Says which spellings are the same run's id.
import unicode
import ./invisible { is_invisible, is_invisible_code }

// "r1 " is "R1" typed again. Unlike tags, "R1-1" and "R11" are different.
pub fn run_key(id: Str) -> Text { unicode.name_key(plain_spelling(id)) }

// name_key trims and lowers too, and in every alphabet, but it has no claim that says so.
fn plain_spelling(id: Str) -> Text {
  claim result == id_spelling(id)

  var visible = ""
  for character in id.chars {
    if not is_invisible(character) { visible.push_char(character) }
  }

  prove utf8_chars(visible) == utf8_chars(id).filter(code => not is_invisible_code(code))
  proof unicode.utf8_round_trips_text(visible)
  visible.trim().lower_ascii()
}

// An id's bytes, with A to Z lowered, and no invisible characters or ASCII spaces at its ends.
pub spec fn id_spelling(id: Str) -> [u8] { visible_part(id).trim().map(byte => byte.lower_ascii()) }

spec fn visible_part(id: Str) -> [u8] {
  unicode.utf8_of_chars(utf8_chars(id).filter(code => not is_invisible_code(code)))
}
