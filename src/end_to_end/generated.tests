// Compares the command's output with slow models, on generated worlds.
import sim
import server/scenarios { Peers, run_command }
import ../fake_servers { FakeServers, RateLimit, gene, link }
import ../main { run_with, with_servers }
import ../model { World, read_drawings, read_list, read_words }
import ./samples { note, warning }

with scenarios
with Peers = FakeServers {}

// ## The whole figure against a model, which takes one base at a time and counts from one

type Start = Int where 1 <= it <= 24
type Extra = Int where 0 <= it <= 11
type Score = Int where 0 <= it <= 1

// A link from a to b, and a forward gene on a. Each has `extra` bases after its first.
data LinkSketch { from: Start, to: Start, extra: Extra, is_flipped: Bool, score: Score }
data GeneSketch { first: Start, extra: Extra }

// Where the base lands and whether it's flipped, if it has just one best destination.
fn model_landing(links: [LinkSketch], base: Int) -> (Int, Bool)? {
  covering = links.filter(each => each.from <= base <= each.from + each.extra)
  best = covering.filter(each => covering.all(rival => rival.score <= each.score))
  places = best.map(each => {
    along = base - each.from
    (each.to + if each.is_flipped { each.extra - along } else { along }, each.is_flipped)
  })

  first = try places.first()
  if places.all(place => place == first) { first } else { none }
}

test "each column has an arrow for each base that lands there" (
  links: List<LinkSketch>,
  genes: List<GeneSketch>,
) {
  Peers.set(
    links.map(
      each => link(
        "a:{each.from}-{each.from + each.extra}",
        "b:{each.to}-{each.to + each.extra}",
        if each.is_flipped { "-" } else { "+" },
        each.score,
      )
    ),
    List.filled_by(genes.size, i => {
      gene("v1", "g{i}", "a:{genes[i].first}-{genes[i].first + genes[i].extra}")
    }),
  )

  var landings = List<(Int, Bool)>()
  for each in genes {
    for base in each.first..=each.first + each.extra {
      if model_landing(links, base) is some(landing) { landings.push(landing) }
    }
  }

  with_servers(() => {
    run = run_command("-e v2 b:6-20 genes@v1 --max-gap 0")
    expect run.exit_code == 0
    rows = run.stdout.cut_text("Key").0.lines()
    for base in 6..=20 {
      column = 2 + base - 6
      expect rows.count(row => row.get(column) == '>') == landings.count(at => at == (base, false))
      expect rows.count(row => row.get(column) == '<') == landings.count(at => at == (base, true))
    }
  })
}

// ## Several tracks and sequences, at any width and --max-gap, against the model in model.tests

// Also checks the exit code, the warnings and the notes.
fn output_for(world: World) -> Text {
  run = run_with(world.links, world.genes, world.command())
  warnings = world.empty_tracks().map(source => warning(source))
  notes = world.tracks_to_note().map(((source, totals)) => note(source, totals))
  expect run.exit_code == 0 and run.stderr == (warnings + notes).join("")
  run.stdout
}

test "the list, its totals and the searched regions are the model's" (seed: u64) {
  world = World.random(seed)
  expect read_list(output_for(world)) == world.list()
}

test "the bars, labels, edge marks and rows of blocks are the model's" (seed: u64) {
  world = World.random(seed)
  expect read_drawings(output_for(world)) == world.drawings()
}

test "with --join, the list is the model's" (seed: u64) {
  world = World.random_with_joins(seed)
  expect read_list(output_for(world)) == world.list()
}

test "with --join, the bars are the model's, and the rows of blocks don't change" (seed: u64) {
  world = World.random_with_joins(seed)
  expect read_drawings(output_for(world)) == world.drawings()
}

test "the BED is the model's, with or without --join" (seed: u64) {
  world = World { ..each(World.random(seed), World.random_with_joins(seed)), is_bed: true }
  expect output_for(world) == world.bed()
}

test "the row of blocks doesn't depend on the features or on --max-gap" (seed: u64) {
  world = World.random(seed)
  bare = World { ..world, genes: [], max_gap: each(0, 100) }
  expect read_drawings(output_for(bare)).map(drawing => drawing.blocks)
    == world.drawings().map(drawing => drawing.blocks)
}

fn questions_for(world: World) -> List<Text> {
  earlier = Peers.questions.size
  _ = output_for(world)
  Peers.questions[earlier..].sorted()
}

test "neither --join nor --bed changes what's fetched" (seed: u64) {
  for world in [World.random_with_joins(seed), World { ..World.random(seed), is_bed: true }] {
    expect questions_for(world) == questions_for(World { ..world, join: 0, is_bed: false })
  }
}

// With the longest period, a call can be refused for minutes while others are answered.
test "a rate limit makes no difference to the output" (seed: u64) {
  world = World.random(seed)
  unlimited = output_for(world)
  (period, retry_after) = sim.one_of([(1s, "0"[..]), (1s, "soon"), (7s, "1"), (100s, "30")])
  Peers.set_rate_limit(RateLimit { calls: 1 + Sim.below(3), period, retry_after })
  expect output_for(world) == unlimited
}

test "tracks that are named again are listed again, and warned about once" (seed: u64) {
  once = World.random(seed)
  twice = World { ..once, sources: once.sources + once.sources.reversed() }
  expect read_list(output_for(twice)) == twice.list()
  expect output_for(World { ..twice, is_bed: true }) == twice.bed()
}

test "the title gives the scale, and each tick is in the column that has its base" (seed: u64) {
  world = World.random(seed)
  lines = output_for(world).lines()
  expect lines[0] == world.title()

  var ticks = List.filled(world.columns().size, "."[..])
  for number in read_words(lines[2]) {
    base = number.text.replace(",", "").to_int() else panic("not a number")
    expect world.columns()[number.column].has(base)
    ticks[number.column] = "|"
  }

  expect ticks.has("|") and lines[3] == "  {ticks.join("")}"
}

// The tests above would pass without trying much if the worlds were dull.
test "the model's worlds have a bit of everything" {
  worlds = List.filled_by(50, seed => World.random(u64(seed)))
  bars = worlds.flat_map(world => world.drawings()).flat_map(drawing => drawing.bars)
  lines = worlds.flat_map(world => world.list())
    + worlds.map(world => world.title())
    + bars.flat_map(bar => [bar.body.text, bar.label.text])
  for wanted in [
    "equally good"[..],
    "no block covers",
    "(-), flipped",
    "(.), flipped",
    "outside the figure",
    "searched b:",
    "nothing searched",
    "3 bases to",
    "~<",
    ">~",
    "==",
    "[2/3]",
  ] {
    expect lines.any(line => line.contains(wanted))
  }
}

test "the model's worlds with --join have every kind of joined piece" {
  worlds = List.filled_by(100, seed => World.random_with_joins(u64(seed)))
  bars = worlds.flat_map(world => world.drawings()).flat_map(drawing => drawing.bars)
  lines =
    worlds.flat_map(world => world.list()) + bars.flat_map(bar => [bar.body.text, bar.label.text])
  for wanted in [
    ">.>"[..],
    "<.<",
    "=.=",
    "~.",
    ".~",
    "*[2/3]",
    "flipped, joined",
    "figure, joined",
    "- 0 lost",
    "+ 0 gained",
    "lost b:",
    "2 intact",
    "2 joined",
    "2 split",
    "2 unplaced",
  ] {
    expect lines.any(line => line.contains(wanted))
  }
}
