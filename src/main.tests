// These tests run the real main against fakes of both servers.
import shlex
import sim
import server/scenarios { CommandResult, Peers, checkpoint, run_command }
import ./fake_servers { FakeServers, Gene, Lapse, Link, RateLimit, gene, link, run_beside_servers }
import ./model { World, read_drawings, read_list, read_words }
import ./end_to_end/samples {
  command, long_gene, main_link, middle_gene, note, rows_in, small_command, stock_servers, warning,
  whole_output,
}

with scenarios
with Peers = FakeServers {}

// For a test that has several runs, or that acts on the servers around one.
pub fn with_servers(scene: fn()) { run_beside_servers(main, scene) }

// Stocks the servers, and runs the command once.
pub fn run_with(links: List<Link>, genes: List<Gene>, arguments: Str) -> CommandResult {
  Peers.set(links, genes)
  var run = CommandResult {}
  with_servers(() => run = run_command(arguments))
  run
}

// ## The figure and its list

test "two editions are drawn in one figure, and the awkward features are listed" {
  stock_servers()
  with_servers(() => {
    run = run_command(command)
    expect run.stdout == whole_output
    expect run.exit_code == 0 and run.stderr == ""
  })
}

test "--max-gap decides whether a dropped gene is looked for" {
  links = [link("a:1-10", "b:1-10"), link("a:111-120", "b:11-20")]
  Peers.set(links, [gene("v1", "dropped", "a:51-60")])
  with_servers(() => {
    expect not run_command("-e v2 b:1-20 genes@v1").stdout.contains("dropped")
    expect run_command("-e v2 b:1-20 genes@v1 --max-gap 100").stdout.contains("dropped")
  })
}

test "by default, a gap is searched if it's no longer than the figure" {
  gap = each(20, 21)
  links = [link("a:1-10", "b:1-10"), link("a:{11 + gap}-{20 + gap}", "b:11-20")]
  run = run_with(links, [gene("v1", "dropped", "a:15-16")], "-e v2 b:1-20 genes@v1")
  expect run.stdout.contains("dropped") == (gap == 20)
}

test "a tie's destinations come in the server's order" {
  targets: List<Text> = each(["c", "d", "b"], ["b", "d", "c"])
  links = targets.map(to => link("a:1-100", "{to}:1-100", score: 900))
  output = run_with(links, [long_gene()], "--edition v2 c:1-100 genes@v1").stdout
  (_, some(rest)) = output.cut_text("3 equally good destinations\n") else panic("there's no tie")
  expect rest.lines().map(line => Text(line.trim().cut(' ').0)) == targets.map(to => "{to}:11-70")
}

test "a direction mark in the figure's edition is replaced in the title" {
  edition = "v\u{200e}2"
  Peers.new_edition = edition
  run = run_with([main_link()], [long_gene()], "--edition {edition} c:1-100 genes@v1")
  expect run.exit_code == 0
  expect run.stdout.lines()[0] == "c:1-100 in v\u{fffd}2, 2 bases to a column"
}

test "a server's names can't send commands to the terminal or forge a line" {
  genes = [gene("v1", "\u{1b}[2J\n", "a\n:6-15")]
  output = run_with([link("a\n:1-10", "b:1-10")], genes, "-e v2 b:1-20 genes@v1").stdout
  expect output.contains("\u{fffd}[2J\u{fffd} a\u{fffd}:6-15") and not output.has('\u{1b}')
}

test "a sequence whose name has a direction mark isn't listed as the one without it" {
  mark = each("\u{200e}", "\u{200f}", "\u{61c}")
  links = [link("a:1-30", "c{mark}:1-30"), link("a:31-100", "c:81-150")]
  expect rows_in(run_with(links, [long_gene()], "--edition v2 c:1-100 genes@v1").stdout) == [
    "1/2 a:11-30 20 to c\u{fffd}:11-30 (+), outside the figure",
    "2/2 a:31-70 40 to c:81-120 (+)",
  ]
}

// A figure whose list has every kind of row, its BED, and the errors that give a name.
type Showing =
  | figure
  | bed
  | unknown_track
  | backward_gene
  | gene_without_strand
  | uneven_block
  | block_without_strand
  | missing_block
  | missing_gene

// All that's printed when each sequence, gene and extra track has this in its name.
fn printed_with(mark: Str, showing: Showing) -> Text {
  (a, c, d) = ("a{mark}", "c{mark}", "d{mark}")
  var links: List<Link> = [
    link("{a}:1-10", "{c}:1-10"),
    link("{a}:13-20", "{c}:15-22"),
    link("{a}:21-30", "{d}:1-10"),
    link("{a}:31-100", "{c}:31-100"),
    link("{a}:31-40", "{d}:31-40"),
  ]
  var named = gene("v1", "g{mark}", "{a}:1-50"), lapse = Lapse { asking: [], items: [] }
  var words: List<Text> = ["-e", "v2", "--join", "5", "--max-gap", "0", "{c}:1-100", "genes@v1"]
  match showing {
    :figure => words.push("empty{mark}@v1")
    :bed => words.append(["empty{mark}@v1", "--bed"])
    :unknown_track => words.push("typo{mark}@v1")
    :backward_gene => named = gene("v1", "g{mark}", "{a}:9-2")
    :gene_without_strand => named.strand = "?"
    :uneven_block => links.push(link("{a}:1-2", "{c}:1-3"))
    :block_without_strand => links.push(link("{a}:1-2", "{c}:1-2", "?"))
    :missing_block => lapse = Lapse { asking: [("side", "from")], items: [0] }
    :missing_gene => lapse = Lapse { asking: [("track", "genes")], items: [0] }
  }

  Peers.set_lapse(lapse)
  run = run_with(links, [named], shlex.join(words))
  expect (run.exit_code == 0) == (showing is :figure | :bed)
  run.stdout + run.stderr
}

// An argument can't hold a zero byte, and the fake servers' places are cut at `:` and `-`.
type NameChar = Char where it is not '\0' | ':' | '-'

fn expect_shown_alike(c: Char) {
  showing = each(Showing.all)
  var shown = if c.is_unsafe_to_print() { "\u{fffd}" } else { "{c}" }

  // An error puts the name in quotes.
  if (c is '"' | '\\') and showing is not :figure | :bed { shown = "\\x{Int(c).hex(2)}" }
  count = printed_with("é·é", showing).count("é·é")
  expect count > 0 and printed_with("é{c}é", showing).count("é{shown}é") == count
}

test "a name is printed the same way wherever it appears" (c: NameChar) { expect_shown_alike(c) }

test "so is one with a quote, or a character that can't be seen" {
  expect_shown_alike(
    each(
      " \"\\\t\n\u{1b}\u{7f}\u{85}\u{ad}\u{61c}\u{200b}\u{200e}\u{200f}\u{2028}\u{202e}\u{2066}\u{feff}".char_list()
    )
  )
}

// ## The command line

test "a wrong command line or setting exits with 2, and asks the servers nothing" {
  with_servers(() => {
    since = checkpoint()
    run = run_command(
      each(
        "b:1-10 genes@v1",
        "-e v2 b:0-10 genes@v1",
        "-e v2 b:1-10",
        "-e v2 b:1-10 genes",
        "-e v2 -w 0 b:1-10 genes@v1",
        "BLOCKS_URL=nowhere {command}",
        "FEATURES_URL= {command}",
      )
    )
    expect run.exit_code == 2 and run.stdout == "" and since.outgoing_calls("GET").is_empty()
  })
}

test "a wrong argument is named" {
  (arguments, name) = each(
    ("--edition v2 chr1:0-100 genes@v1", "REGION"),
    ("--edition v2 chr1:1-100 genes", "TRACK@EDITION"),
    ("chr1:1-100 genes@v1", "--edition"),
    ("--edition v2 --width 10001 chr1:1-100 genes@v1", "--width"),
    ("--edition v2 --join -1 chr1:1-100 genes@v1", "--join"),
    ("--edition v2 --join 1.5 chr1:1-100 genes@v1", "--join"),
    ("--edition v2 --join 9007199254740992 chr1:1-100 genes@v1", "--join"),
    ("--edition v2 --bed chr1:0-100 genes@v1", "REGION"),
    ("--edition v2 --bed --width 0 chr1:1-100 genes@v1", "--width"),
    ("--edition v2 --bed=true chr1:1-100 genes@v1", "--bed"),
    ("--edition v2 --max-gap -1 b:1-1000 genes@v1", "--max-gap"),
    ("--edition v2 --max-gap 1.5 b:1-1000 genes@v1", "--max-gap"),
    ("--edition v2 --max-gap 9007199254740992 b:1-100 genes@v1", "--max-gap"),
    ("--edition v2 b:100-1 genes@v1", "REGION"),
    ("--edition '' b:1-100 genes@v1", "--edition"),
  )
  with_servers(() => {
    run = run_command(arguments)
    expect run.exit_code == 2 and run.stdout == "" and run.stderr.contains(name)
  })
}

test "with a command line that's right, it's a missing setting that's named" {
  arguments = each(
    "--edition v2 --join 0 chr1:1-100 genes@v1",
    "--edition v2 --join 9007199254740991 chr1:1-100 genes@v1",
    "--edition v2 --bed chr1:1-100 genes@v1",
    "--edition v2 --join 20 chr1:1-100 genes@v1 --bed",
    "--edition v2 --bed --max-gap 0 b:1-3960000 genes@v1",
    "--edition v2 c\u{200e}:1-100 genes@v1",
    "-e v2 -w 10000 chr1:1,001-9,007,199,254,740,991 a@b@v1",
  )
  scenarios.run(main, autostart: false, () => {
    run = run_command(arguments)
    expect run.exit_code == 2 and run.stdout == "" and run.stderr.contains("FEATURES_URL")
  })
}

test "--help needs no servers" {
  stdout = """
    usage: twomaps [options] REGION TRACK@EDITION...
    Draws gene tracks from different editions of a genome in one figure. REGION is counted from 1,
    as in chr1:1001-2000. FEATURES_URL and BLOCKS_URL say where the two servers are.
      REGION              what to draw
      TRACK@EDITION       a track, and the edition that it was recorded against
      -e, --edition NAME  the edition that REGION and the figure are in (required)
      -w, --width N       the most columns to spread the region over (1 to 10000) (80 by default)
      --max-gap N         the longest gap between blocks to search, by default REGION's length (0 to 9007199254740991)
      --join N            draw a feature whole across insertions and deletions of up to N bases (0 to 9007199254740991) (0 by default)
      --bed               print the mapped pieces as BED, counted from 0, in place of the figure
      -h, --help

    """
  scenarios.run(main, autostart: false, () => {
    expect run_command("--help") == CommandResult { stdout }
  })
}

// ## The row of blocks

// Draws the small figure, in which these links compete with the main one.
fn run_with_rivals(links: List<Link>, genes: List<Gene>) -> CommandResult {
  run = run_with([main_link()] + links, genes, small_command)
  expect run.exit_code == 0
  run
}

fn row_of(run: CommandResult) -> Text { read_drawings(run.stdout)[0].blocks else panic("no row") }

test "a flipped block that loses isn't shown" {
  run = run_with_rivals([link("a:31-60", "c:31-60", "-", 300)], [middle_gene()])
  expect run.stdout.contains("\n  ----------  blocks\n     >>>\n     G\n")
}

test "bases that go somewhere better leave a blank, even with no feature on them" {
  run = run_with_rivals([link("a:26-65", "d:1-40", score: 950)], [])
  expect row_of(run) == "---   ----" and run.stderr == warning("genes@v1")
}

test "tied bases leave a blank" {
  run = run_with_rivals([link("a:31-60", "d:1-30", score: 900)], [middle_gene()])
  expect row_of(run) == "---   ----"
  expect run.stdout.contains("(nothing to draw)")
  expect run.stdout.contains("a:31-60  30  unmapped: 2 equally good destinations")
  expect run.stderr == ""
}

test "blocks that agree don't tie, and a flipped block is shown just where it wins" {
  links = [
    link("a:1-50", "c:1-50", score: 900),
    link("a:201-225", "c:71-95", "-", 10),
    link("a:201-210", "d:1-10", score: 20),
  ]
  expect row_of(run_with_rivals(links, [middle_gene()])) == "-------xx-"
}

// ## Tracks with no features

test "a sequence that's spelled another way gets one warning, and the same figure" {
  run = run_with([main_link()], [gene("v1", "G", "A:31-60")], "{small_command} genes@v1")
  expect run.exit_code == 0 and run.stderr == warning("genes@v1")
  expect run.stdout == """
    c:1-100 in v2, 10 bases to a column

      1
      |.........

    genes@v1
      ----------  blocks
      (nothing to draw)

    genes@v1
      ----------  blocks
      (nothing to draw)

    Key  > forward   < reverse   = no direction   ~ runs off the edge   [2/3] piece 2 of 3
         Blocks: - same direction   x flipped   blank: nothing lands here

    genes@v1: 0 features, 0 bases = 0 mapped + 0 unmapped
      searched a:1-100

    genes@v1: 0 features, 0 bases = 0 mapped + 0 unmapped
      searched a:1-100

    """
}

test "there's no warning if a later track fails" {
  with_servers(() => {
    run = run_command("-e v2 c:1-100 genes@v2 typo@v2")
    expect run.exit_code == 1 and not run.stderr.contains("warning")
  })
}

// ## The whole figure against a model, which takes one base at a time and counts from one

type Start = Int where 1 <= it <= 24
type Extra = Int where 0 <= it <= 11
type Score = Int where 0 <= it <= 1

// A link from a to b, and a forward gene on a. Each has `extra` bases after its first.
data LinkSketch { from: Start, to: Start, extra: Extra, is_flipped: Bool, score: Score }
data GeneSketch { first: Start, extra: Extra }

// Where the base lands and whether it's flipped, if it has just one best destination.
fn model_landing(links: [LinkSketch], base: Int) -> (Int, Bool)? {
  covering = links.filter(each => each.from <= base <= each.from + each.extra)
  best = covering.filter(each => covering.all(rival => rival.score <= each.score))
  places = best.map(each => {
    along = base - each.from
    (each.to + if each.is_flipped { each.extra - along } else { along }, each.is_flipped)
  })

  first = try places.first()
  if places.all(place => place == first) { first } else { none }
}

test "each column has an arrow for each base that lands there" (
  links: List<LinkSketch>,
  genes: List<GeneSketch>,
) {
  Peers.set(
    links.map(
      each => link(
        "a:{each.from}-{each.from + each.extra}",
        "b:{each.to}-{each.to + each.extra}",
        if each.is_flipped { "-" } else { "+" },
        each.score,
      )
    ),
    List.filled_by(genes.size, i => {
      gene("v1", "g{i}", "a:{genes[i].first}-{genes[i].first + genes[i].extra}")
    }),
  )

  var landings = List<(Int, Bool)>()
  for each in genes {
    for base in each.first..=each.first + each.extra {
      if model_landing(links, base) is some(landing) { landings.push(landing) }
    }
  }

  with_servers(() => {
    run = run_command("-e v2 b:6-20 genes@v1 --max-gap 0")
    expect run.exit_code == 0
    rows = run.stdout.cut_text("Key").0.lines()
    for base in 6..=20 {
      column = 2 + base - 6
      expect rows.count(row => row.get(column) == '>') == landings.count(at => at == (base, false))
      expect rows.count(row => row.get(column) == '<') == landings.count(at => at == (base, true))
    }
  })
}

// ## Several tracks and sequences, at any width and --max-gap, against the model in model.tests

// Also checks the exit code, the warnings and the notes.
fn output_for(world: World) -> Text {
  run = run_with(world.links, world.genes, world.command())
  warnings = world.empty_tracks().map(source => warning(source))
  notes = world.tracks_to_note().map(((source, totals)) => note(source, totals))
  expect run.exit_code == 0 and run.stderr == (warnings + notes).join("")
  run.stdout
}

test "the list, its totals and the searched regions are the model's" (seed: u64) {
  world = World.random(seed)
  expect read_list(output_for(world)) == world.list()
}

test "the bars, labels, edge marks and rows of blocks are the model's" (seed: u64) {
  world = World.random(seed)
  expect read_drawings(output_for(world)) == world.drawings()
}

test "with --join, the list is the model's" (seed: u64) {
  world = World.random_with_joins(seed)
  expect read_list(output_for(world)) == world.list()
}

test "with --join, the bars are the model's, and the rows of blocks don't change" (seed: u64) {
  world = World.random_with_joins(seed)
  expect read_drawings(output_for(world)) == world.drawings()
}

test "the BED is the model's, with or without --join" (seed: u64) {
  world = World { ..each(World.random(seed), World.random_with_joins(seed)), is_bed: true }
  expect output_for(world) == world.bed()
}

test "the row of blocks doesn't depend on the features or on --max-gap" (seed: u64) {
  world = World.random(seed)
  bare = World { ..world, genes: [], max_gap: each(0, 100) }
  expect read_drawings(output_for(bare)).map(drawing => drawing.blocks)
    == world.drawings().map(drawing => drawing.blocks)
}

fn questions_for(world: World) -> List<Text> {
  earlier = Peers.questions.size
  _ = output_for(world)
  Peers.questions[earlier..].sorted()
}

test "neither --join nor --bed changes what's fetched" (seed: u64) {
  for world in [World.random_with_joins(seed), World { ..World.random(seed), is_bed: true }] {
    expect questions_for(world) == questions_for(World { ..world, join: 0, is_bed: false })
  }
}

// With the longest period, a call can be refused for minutes while others are answered.
test "a rate limit makes no difference to the output" (seed: u64) {
  world = World.random(seed)
  unlimited = output_for(world)
  (period, retry_after) = sim.one_of([(1s, "0"[..]), (1s, "soon"), (7s, "1"), (100s, "30")])
  Peers.set_rate_limit(RateLimit { calls: 1 + Sim.below(3), period, retry_after })
  expect output_for(world) == unlimited
}

test "tracks that are named again are listed again, and warned about once" (seed: u64) {
  once = World.random(seed)
  twice = World { ..once, sources: once.sources + once.sources.reversed() }
  expect read_list(output_for(twice)) == twice.list()
  expect output_for(World { ..twice, is_bed: true }) == twice.bed()
}

test "the title gives the scale, and each tick is in the column that has its base" (seed: u64) {
  world = World.random(seed)
  lines = output_for(world).lines()
  expect lines[0] == world.title()

  var ticks = List.filled(world.columns().size, "."[..])
  for number in read_words(lines[2]) {
    base = number.text.replace(",", "").to_int() else panic("not a number")
    expect world.columns()[number.column].has(base)
    ticks[number.column] = "|"
  }

  expect ticks.has("|") and lines[3] == "  {ticks.join("")}"
}

// The tests above would pass without trying much if the worlds were dull.
test "the model's worlds have a bit of everything" {
  worlds = List.filled_by(50, seed => World.random(u64(seed)))
  bars = worlds.flat_map(world => world.drawings()).flat_map(drawing => drawing.bars)
  lines = worlds.flat_map(world => world.list())
    + worlds.map(world => world.title())
    + bars.flat_map(bar => [bar.body.text, bar.label.text])
  for wanted in [
    "equally good"[..],
    "no block covers",
    "(-), flipped",
    "(.), flipped",
    "outside the figure",
    "searched b:",
    "nothing searched",
    "3 bases to",
    "~<",
    ">~",
    "==",
    "[2/3]",
  ] {
    expect lines.any(line => line.contains(wanted))
  }
}

test "the model's worlds with --join have every kind of joined piece" {
  worlds = List.filled_by(100, seed => World.random_with_joins(u64(seed)))
  bars = worlds.flat_map(world => world.drawings()).flat_map(drawing => drawing.bars)
  lines =
    worlds.flat_map(world => world.list()) + bars.flat_map(bar => [bar.body.text, bar.label.text])
  for wanted in [
    ">.>"[..],
    "<.<",
    "=.=",
    "~.",
    ".~",
    "*[2/3]",
    "flipped, joined",
    "figure, joined",
    "- 0 lost",
    "+ 0 gained",
    "lost b:",
    "2 intact",
    "2 joined",
    "2 split",
    "2 unplaced",
  ] {
    expect lines.any(line => line.contains(wanted))
  }
}
