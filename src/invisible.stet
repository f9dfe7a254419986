// Says which characters can't be seen, in a name, a tag or a run's id.
import unicode

// Pasted or scanned text can hold a byte order mark, a zero-width space or a control character,
// which nobody would see.
pub fn is_invisible(character: Char) -> Bool {
  character is '\u{0}'..='\u{1f}' | '\u{7f}'..='\u{9f}' or unicode.is_default_ignorable(character)
}

// It's a control character, or one that Unicode says isn't shown.
pub spec fn is_invisible_code(code: Int) -> Bool {
  code < 0x20 or 0x7f <= code <= 0x9f or unicode.is_default_ignorable_spec(code)
}
