import ./fixtures { is_unseen }

test "case and surrounding spaces don't make another tag" {
  expect tag_key(each("acgt", "AcGt", " ACGT\t", "\u{a0}ACGT\u{3000}")) == tag_key("ACGT")
  expect tag_key(each("É1", "e\u{301}1")) == tag_key("é1")
}

test "nor does an invisible character, wherever it is" {
  mark = each("\u{200b}", "\u{feff}", "\u{200e}", "\u{ad}", "\u{2060}")
  expect tag_key(each("{mark}ACGT", "AC{mark}GT", "ACGT{mark}", "ACGT {mark} ")) == tag_key("ACGT")
}

test "nor does the way that its halves are joined" {
  expect tag_key(each("AC GT", "AC+GT", "ac-gt", "AC + GT", "-A-C\u{a0}G+T+")) == tag_key("ACGT")
}

test "tags that are merely alike are different" {
  expect tag_key(each("ACGA", "ACG", "ACGTT", "TGCA", "AC_GT", "ÁCGT")) != tag_key("ACGT")
}

test "a joiner or an unseen character doesn't make another tag, and any other character does" {
  plain = tag_key("AT")
  for code in 0..=0x10ffff {
    character = Char.of(u32(code)) else continue
    is_ignored = is_unseen(character) or character is '+' | '-'
    expect (code, tag_key("A{character}T{character}") == plain) == (code, is_ignored)
  }
}
