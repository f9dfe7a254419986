import ./fixtures { recipe }

// Plans runs of 10 reads, and writes each as its recipe and its loads.
fn planned(repeats: [Repeat]) -> List<Text> {
  small = Recipe { ..recipe(), reads_per_run: 10 }
  runs = plan(repeats, Map.of_pairs([("short", small), ("long", small)]))
  runs.map(run => "{run.recipe}: " + run.loads.map(load => "{load.sample}{load.reads}").join(" "))
}

fn repeat(sample: Str, tag: Str, reads: RepeatReads) -> Repeat {
  Repeat { sample, recipe: "short", tag, reads }
}

expect planned([]).is_empty()

test "samples share a run until it's full, with the largest placed first" {
  expect planned([
    repeat("a", "A", 3),
    repeat("b", "C", 4),
    repeat("c", "G", 6),
    repeat("d", "T", 7),
  ]) == ["short: d7 a3", "short: c6 b4"]
  expect planned([repeat("a", "A", 5), repeat("b", "C", 6)]) == ["short: b6", "short: a5"]
}

test "samples with the same tag are kept apart, however it's typed" {
  twin = repeat("b", each("ACGT", "acgt", " ACGT\u{a0}", "ACGT\u{200e}", "\u{feff}ACGT"), 1)
  expect planned([repeat("a", "ACGT", 1), twin, repeat("c", "ACGA", 1)])
    == ["short: a1 c1", "short: b1"]
}

test "a control character doesn't make another tag" {
  twin = repeat("b", each("ACGT\u{0}", "\u{2}ACGT\u{3}", "ACGT\u{7f}", "AC\r\nGT"), 1)
  expect planned([repeat("a", "ACGT", 1), twin]) == ["short: a1", "short: b1"]
}

test "samples with different recipes are kept apart" {
  expect planned([repeat("a", "A", 1), Repeat { ..repeat("b", "C", 1), recipe: "long" }])
    == ["long: b1", "short: a1"]
}

test "a repeat that's larger than a run is split" {
  expect planned([repeat("a", "A", 20)]) == ["short: a10", "short: a10"]
  expect planned([repeat("a", "A", 21), repeat("b", "C", 2)])
    == ["short: a10", "short: a10", "short: b2 a1"]
}

test "large loads don't fill a run that a small one needs for its tag" {
  expect planned([
    repeat("a", "A", 1),
    repeat("b", "A", 1),
    repeat("c", "C", 5),
    repeat("d", "G", 5),
  ]) == ["short: a1 c5", "short: b1 d5"]
}

test "a repeat may have more reads than fit in 64 bits" {
  most = Int.max_value()
  recipes: Map<Text, Recipe> = Map.of_pairs([("short", Recipe { ..recipe(), reads_per_run: most })])
  runs = plan([repeat("a", "A", i128(most) + 5)], recipes)
  expect runs.flat_map(run => run.loads.map(load => load.reads)) == [most, 5]
}
