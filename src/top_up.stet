// Groups the samples that are to be repeated into top-up runs.
import ./records { PositiveReads, Reads, Recipe }
import ./tags { one_spelling_has_one_key, spelling, tag_key }

// Missing reads fit in 64 bits, but with a margin they may not.
pub type RepeatReads = i128 where it >= 1

// All the reads to be sequenced for one sample.
pub data Repeat { sample: Text, recipe: Text, tag: Text, reads: RepeatReads }

// The part of a repeat that's on one run.
pub data Load { sample: Text, recipe: Text, tag: Text, reads: PositiveReads }

// It has no id until its settlement has been entered in the records.
pub data TopUpRun { id: Text? = none, recipe: Text, loads: List<Load> }

// Gives every repeat its loads. One that's larger than a run is split into the fewest loads that
// hold it.
pub fn plan(repeats: [Repeat], recipes: Map<Text, Recipe>) -> List<TopUpRun> {
  require every repeat in repeats { recipes.has(repeat.recipe) }

  claim is_plan_for(result, repeats, recipes)

  // Placing the largest loads first leaves small ones to fill the gaps, which suits runs that are
  // short of room. Where tags are scarce, it strands the small ones on runs of their own, and a mix
  // of sizes does better. Neither is sure to take the fewest runs.
  by_size = plan_in_order(repeats, recipes, :largest_first)
  by_name = plan_in_order(repeats, recipes, :by_name)
  if by_name.size < by_size.size { by_name } else { by_size }
}

type Placing = largest_first | by_name

fn plan_in_order(
  repeats: [Repeat],
  recipes: Map<Text, Recipe>,
  placing: Placing,
) -> List<TopUpRun> {
  require every repeat in repeats { recipes.has(repeat.recipe) }

  claim is_plan_for(result, repeats, recipes)

  var loads = split_all(repeats, recipes)
  loads.sort_by(
    load => (
      load.recipe[..],
      if placing == :largest_first { -load.reads } else { 0 },
      load.sample[..],
    )
  )
  packed = pack(loads, recipes)

  // Sorting and packing only move the loads about.
  prove every load in loads { is_part_of_any(load, repeats) }
  prove every run in packed {
    every load in run.loads { is_part_of_any(load, repeats) }
  }

  packed.map(open => TopUpRun { recipe: open.recipe, loads: open.loads })
}

fn split_all(repeats: [Repeat], recipes: Map<Text, Recipe>) -> List<Load> {
  require every repeat in repeats { recipes.has(repeat.recipe) }

  claim every load in result { fits_a_run(load, recipes) and is_part_of_any(load, repeats) }
  claim every id: Text { reads_of(result, id) == total_requested(repeats, id) }
  claim every id: Text { loads_of(result, id) == fewest_loads(repeats, recipes, id) }

  var loads = List<Load>()
  for done, repeat in repeats {
    invariant every id: Text {
      loads_of(loads, id) == fewest_loads(repeats[..done], recipes, id)
    }

    loads.append(split(repeat, recipes[repeat.recipe].reads_per_run))
  }

  loads
}

fn split(repeat: Repeat, capacity: PositiveReads) -> List<Load> {
  claim result.size == loads_to_hold(repeat.reads, capacity)
  claim every id: Text { reads_of(result, id) == total_requested([repeat], id) }
  claim every id: Text {
    loads_of(result, id) == if id == repeat.sample { result.size } else { 0 }
  }

  claim every load in result { load.reads <= capacity and load == repeat.load(load.reads) }

  var loads = List<Load>(), left = repeat.reads
  while left > capacity {
    invariant left == repeat.reads - loads.size * capacity
    invariant every id: Text {
      reads_of(loads, id) == if id == repeat.sample { repeat.reads - left } else { 0 }
    }

    loads.push(repeat.load(capacity))
    left -= capacity
  }

  loads.push(repeat.load(Int(left)))
  loads
}

fn Repeat.load(self, reads: PositiveReads) -> Load {
  Load { sample: @sample, recipe: @recipe, tag: @tag, reads }
}

// Puts each load on the first run that can take it, or else on a new one.
fn pack(loads: [Load], recipes: Map<Text, Recipe>) -> List<OpenRun> {
  proved require every load in loads { fits_a_run(load, recipes) }

  claim every run in result {
    recipes.get(run.recipe) is some(recipe) and run.capacity == recipe.reads_per_run
  }

  claim every id: Text {
    result.sum(run => reads_of(run.loads, id)) == reads_of(loads, id)
  }

  claim every id: Text {
    result.sum(run => loads_of(run.loads, id)) == loads_of(loads, id)
  }

  var runs = List<OpenRun>()
  for done, load in loads {
    invariant every id: Text {
      runs.sum(run => reads_of(run.loads, id)) == reads_of(loads[..done], id)
    }

    invariant every id: Text {
      runs.sum(run => loads_of(run.loads, id)) == loads_of(loads[..done], id)
    }

    invariant every run in runs {
      every placed in run.loads { loads.has(placed) }
    }

    key = tag_key(load.tag)
    if runs.find_where(run => run.can_take(load, key)) is some(at) {
      runs[at].add(load, key)
    } else {
      runs.push(OpenRun.new(load, key, recipes[load.recipe].reads_per_run))
    }
  }

  runs
}

// A run that's being filled.
type OpenRun {
  recipe: Text,
  capacity: PositiveReads,
  room: Reads,
  loads: List<Load>,
  tag_keys: Set<Text>,
}
  claim @room == @capacity - @loads.sum(load => load.reads)
  claim every load in @loads {
    load.recipe == @recipe and tag_key(load.tag) returns _ and @tag_keys.has(tag_key(load.tag))
  }
  claim @loads.size > 0 and has_distinct_tags(@loads)

fn OpenRun.new(take load: Load, take key: Text, capacity: PositiveReads) -> OpenRun {
  proved require tag_key(load.tag) returns _ and key == tag_key(load.tag) and load.reads <= capacity

  OpenRun {
    recipe: load.recipe,
    capacity,
    room: capacity - load.reads,
    loads: [load],
    tag_keys: Set.of([key]),
  }
}

fn OpenRun.can_take(self, load: Load, key: Str) -> Bool {
  load.reads <= @room and load.recipe == @recipe and not @tag_keys.has(key)
}

fn OpenRun.add(edit self, take load: Load, take key: Text) {
  proved require tag_key(load.tag) returns _ and key == tag_key(load.tag) and @can_take(load, key)

  claim @loads == old @loads + [old load]
  claim @recipe == old @recipe and @capacity == old @capacity

  // The key is new to this run, so the spelling is too.
  prove every placed in @loads { spelling(placed.tag) != spelling(load.tag) } by {
    // Two tags with one spelling would have had one key.
    one_spelling_has_one_key(placed.tag, load.tag)
  }

  @room -= load.reads
  _ = @tag_keys.add(key)
  @loads.push(load)
}

pub spec fn is_plan_for(runs: [TopUpRun], repeats: [Repeat], recipes: Map<Text, Recipe>) -> Bool {
  (every run in runs { is_runnable(run, recipes) })
    and (every run in runs {
      every load in run.loads { is_part_of_any(load, repeats) }
    })
    and (every id: Text { planned_reads(runs, id) == total_requested(repeats, id) })
    and every id: Text {
      planned_loads(runs, id) == fewest_loads(repeats, recipes, id)
    }
}

spec fn fits_a_run(load: Load, recipes: Map<Text, Recipe>) -> Bool {
  recipes.get(load.recipe) is some(recipe) and load.reads <= recipe.reads_per_run
}

pub spec fn has_distinct_tags(loads: [Load]) -> Bool {
  every i in 0..loads.size {
    every j in 0..i {
      loads[i].tag != loads[j].tag
        and spelling(loads[i].tag) != spelling(loads[j].tag)
        and tag_key(loads[i].tag) != tag_key(loads[j].tag)
    }
  }
}

pub spec fn is_runnable(run: TopUpRun, recipes: Map<Text, Recipe>) -> Bool {
  run.loads.size > 0
    and has_distinct_tags(run.loads)
    and (every load in run.loads { load.recipe == run.recipe })
    and recipes.get(run.recipe) is some(recipe)
    and run.loads.sum(load => load.reads) <= recipe.reads_per_run
}

spec fn reads_of(loads: [Load], id: Text) -> Int {
  loads.sum(load => if load.sample == id { load.reads } else { 0 })
}

// What these repeats ask for the sample with this id.
pub spec fn total_requested(repeats: [Repeat], id: Text) -> Int {
  repeats.sum(repeat => if repeat.sample == id { repeat.reads } else { 0 })
}

pub spec fn repeats_of(repeats: [Repeat], id: Text) -> Int {
  repeats.count(repeat => repeat.sample == id)
}

pub spec fn planned_reads(runs: [TopUpRun], id: Text) -> Int {
  runs.sum(run => reads_of(run.loads, id))
}

spec fn loads_of(loads: [Load], id: Text) -> Int { loads.count(load => load.sample == id) }

pub spec fn planned_loads(runs: [TopUpRun], id: Text) -> Int {
  runs.sum(run => loads_of(run.loads, id))
}

spec fn loads_to_hold(reads: Int, capacity: PositiveReads) -> Int { reads.ceil_div(capacity) }

pub spec fn fewest_loads(repeats: [Repeat], recipes: Map<Text, Recipe>, id: Text) -> Int {
  repeats.sum(repeat => if repeat.sample == id and recipes.get(repeat.recipe) is some(recipe) {
    loads_to_hold(repeat.reads, recipe.reads_per_run)
  } else {
    0
  })
}

pub spec fn is_part_of_any(load: Load, repeats: [Repeat]) -> Bool {
  any repeat in repeats {
    load.sample == repeat.sample and load.recipe == repeat.recipe and load.tag == repeat.tag
  }
}
