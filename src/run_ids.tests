import ./fixtures { is_unseen }

test "the case of any letter doesn't make another id, and nor does how an accent was typed" {
  expect run_key(each("É1", "e\u{301}1")) == run_key("é1")
}

test "an unseen character at either end doesn't make another id, and any other does" {
  plain = run_key("R1")
  for code in 0..=0x10ffff {
    character = Char.of(u32(code)) else continue
    expect (code, run_key("{character}R1{character}") == plain) == (code, is_unseen(character))
  }
}

test "inside an id, a space makes another one, but an invisible character doesn't" {
  expect run_key(each("R 1", "R\u{a0}1")) != run_key("R1")
  expect run_key("R  1") != run_key("R 1")
  expect run_key(each("R\u{200b}1", "R\u{ad}1", "R\t1")) == run_key("R1")
}
