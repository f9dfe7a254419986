import unicode
import ./fixtures { is_unseen, one_order, run, sample }

test "sound records are accepted" {
  one_order([], []).validate()
  one_order([sample("a"), sample("b")], [run("R1", 1, :accepted, [("a", 5)])]).validate()
}

test "a run that's listed twice is refused, so that it can't count twice" {
  twice = run("R1", 1, :accepted, [("a", 5)])
  runs = [twice, run("R2", 1, :failed, []), twice]
  expect one_order([sample("a")], runs).validate() fails :repeated_run("R1")
}

test "so is one that's typed again, and the problem has both ids as they were typed" {
  runs = [run(" R1", 1, :failed, []), run("R2", 2, :accepted, []), run("r1", 3, :pending, [])]
  expect one_order([], runs).validate() fails :retyped_run(" R1", "r1")
}

test "the ids of orders, samples and recipes are compared exactly" {
  var records = one_order([sample("a"), sample("A"), sample("a ")], [])
  records.orders.push(Order { id: "o1 ", customer: "Eden", samples: [] })
  records.validate()

  records.orders[0].samples[0].recipe = "Short"
  expect records.validate() fails :unknown_recipe("a", "Short")
}

// A way to type one of these ids. Each is a different run's.
data TypedRun { id: IdNumber, is_lower: Bool, before: Stray, after: Stray, outcome: Outcome }

type IdNumber = Int where 0 <= it <= 6
type Stray = Int where 0 <= it <= 5

const ids: List<Text> = ["R11", "R1-1", "R1+1", "R1 1", "R11-", "É1", "E1"]
const strays: List<Text> = ["", " ", "\t", "\u{a0}", "\u{200b}", " \u{feff} "]

fn TypedRun.text(self) -> Text {
  id = if @is_lower { unicode.lower(ids[@id]) } else { ids[@id] }
  strays[@before] + id + strays[@after]
}

test "runs are refused just when one is listed again, however it's typed" (typed: [TypedRun; 3]) {
  runs = List.filled_by(3, i => run(typed[i].text(), i + 1, typed[i].outcome, []))
  var is_refused = false
  one_order([], runs).validate() catch _ { is_refused = true }
  expect is_refused == (Set.of(typed.map(entry => entry.id)).size < 3)
}

test "an order or a sample can't be listed twice" {
  var records = one_order([sample("a")], [])
  records.orders.push(Order { id: "O1", customer: "Eden", samples: [sample("a")] })
  expect records.validate() fails :repeated_order("O1")

  records.orders[1].id = "O2"
  expect records.validate() fails :repeated_sample("a")
}

test "an id that names nothing is refused" {
  expect one_order([Sample { ..sample("a"), recipe: "long" }], []).validate() fails :unknown_recipe(
    "a",
    "long",
  )
  expect one_order([sample("a")], [run("R1", 1, :failed, [("A", 0)])])
    .validate() fails :unknown_sample("R1", "A")
}

test "in JSON, a run can't give a sample two yields, or a negative one" {
  text = json.encode(one_order([sample("a")], [run("R1", 1, :accepted, [("a", 5)])]))
  expect json.decode_strict<Records>(text).runs[0].yields.get("a") == 5

  damaged = text.replace(`{"a":5}`, each(`{"a":5,"a":5}`, `{"a":-1}`))
  expect json.decode_strict<Records>(damaged) fails json.Error { .. }
}

test "a tag with nothing to see in it is refused as blank" {
  text = json.encode(one_order([sample("a")], []))
  unseen = each("\u{200e}", "\u{ad}", " \u{3164} ", `\u0000`)
  expect json.decode_strict<Records>(
    text.replace(`"tag":"a"`, "\"tag\":\"{unseen}\"")
  ) fails json.Error { .. }
}

test "a name needs a character that can be seen, and any such character will do" {
  for code in 0..=0x10ffff {
    character = Char.of(u32(code)) else continue
    expect (code, Name.of("{character} ") is none) == (code, is_unseen(character))
  }
}

test "a tag needs a character that can be seen and isn't a joiner, and any such character will do" {
  for code in 0..=0x10ffff {
    character = Char.of(u32(code)) else continue
    is_blank = is_unseen(character) or character is '+' | '-'
    expect (code, Tag.of("+{character} -") is none) == (code, is_blank)
  }
}
