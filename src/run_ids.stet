// Says which spellings are the same run's id.
import unicode
import ./invisible { is_invisible_code }

// An id's bytes, with A to Z lowered, and no invisible characters or ASCII spaces at its ends.
pub spec fn id_spelling(id: Str) -> [u8] { visible_part(id).trim().map(byte => byte.lower_ascii()) }

spec fn visible_part(id: Str) -> [u8] {
  unicode.utf8_of_chars(utf8_chars(id).filter(code => not is_invisible_code(code)))
}
