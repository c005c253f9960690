// These tests run the real main against fakes of both servers. Those in end_to_end/ do too, through
// the two helpers here.
import server/scenarios { CommandResult, Peers, checkpoint, run_command }
import ./fake_servers { FakeServers, Gene, Link, gene, link, run_beside_servers }
import ./model { read_drawings }
import ./end_to_end/samples {
  command, long_gene, main_link, middle_gene, small_command, stock_servers, warning, whole_output,
}

with scenarios
with Peers = FakeServers {}

// For a test that has several runs, or that acts on the servers around one.
pub fn with_servers(scene: fn()) { run_beside_servers(main, scene) }

// Stocks the servers, and runs the command once.
pub fn run_with(links: List<Link>, genes: List<Gene>, arguments: Str) -> CommandResult {
  Peers.set(links, genes)
  var run = CommandResult {}
  with_servers(() => run = run_command(arguments))
  run
}

// ## The figure and its list

test "two editions are drawn in one figure, and the awkward features are listed" {
  stock_servers()
  with_servers(() => {
    run = run_command(command)
    expect run.stdout == whole_output
    expect run.exit_code == 0 and run.stderr == ""
  })
}

test "--max-gap decides whether a dropped gene is looked for" {
  links = [link("a:1-10", "b:1-10"), link("a:111-120", "b:11-20")]
  Peers.set(links, [gene("v1", "dropped", "a:51-60")])
  with_servers(() => {
    expect not run_command("-e v2 b:1-20 genes@v1").stdout.contains("dropped")
    expect run_command("-e v2 b:1-20 genes@v1 --max-gap 100").stdout.contains("dropped")
  })
}

test "by default, a gap is searched if it's no longer than the figure" {
  gap = each(20, 21)
  links = [link("a:1-10", "b:1-10"), link("a:{11 + gap}-{20 + gap}", "b:11-20")]
  run = run_with(links, [gene("v1", "dropped", "a:15-16")], "-e v2 b:1-20 genes@v1")
  expect run.stdout.contains("dropped") == (gap == 20)
}

test "a tie's destinations come in the server's order" {
  targets: List<Text> = each(["c", "d", "b"], ["b", "d", "c"])
  links = targets.map(to => link("a:1-100", "{to}:1-100", score: 900))
  output = run_with(links, [long_gene()], "--edition v2 c:1-100 genes@v1").stdout
  (_, some(rest)) = output.cut_text("3 equally good destinations\n") else panic("there's no tie")
  expect rest.lines().map(line => Text(line.trim().cut(' ').0)) == targets.map(to => "{to}:11-70")
}

// ## The row of blocks

// Draws the small figure, in which these links compete with the main one.
fn run_with_rivals(links: List<Link>, genes: List<Gene>) -> CommandResult {
  run = run_with([main_link()] + links, genes, small_command)
  expect run.exit_code == 0
  run
}

fn row_of(run: CommandResult) -> Text { read_drawings(run.stdout)[0].blocks else panic("no row") }

test "a flipped block that loses isn't shown" {
  run = run_with_rivals([link("a:31-60", "c:31-60", "-", 300)], [middle_gene()])
  expect run.stdout.contains("\n  ----------  blocks\n     >>>\n     G\n")
}

test "bases that go somewhere better leave a blank, even with no feature on them" {
  run = run_with_rivals([link("a:26-65", "d:1-40", score: 950)], [])
  expect row_of(run) == "---   ----" and run.stderr == warning("genes@v1")
}

test "tied bases leave a blank" {
  run = run_with_rivals([link("a:31-60", "d:1-30", score: 900)], [middle_gene()])
  expect row_of(run) == "---   ----"
  expect run.stdout.contains("(nothing to draw)")
  expect run.stdout.contains("a:31-60  30  unmapped: 2 equally good destinations")
  expect run.stderr == ""
}

test "blocks that agree don't tie, and a flipped block is shown just where it wins" {
  links = [
    link("a:1-50", "c:1-50", score: 900),
    link("a:201-225", "c:71-95", "-", 10),
    link("a:201-210", "d:1-10", score: 20),
  ]
  expect row_of(run_with_rivals(links, [middle_gene()])) == "-------xx-"
}

fn every_order(links: List<Link>) -> List<List<Link>> {
  if links.size <= 1 { return [links] }
  var orders = List<List<Link>>()
  for at, first in links {
    for rest in every_order(links[..at] + links[at + 1..]) { orders.push([first] + rest) }
  }

  orders
}

// Returns the row of blocks, which has a column for each base.
fn row_in_every_order(rivals: List<Link>) -> Text {
  var runs = List<CommandResult>()
  with_servers(() => {
    for links in every_order([main_link()] + rivals) {
      Peers.set(links, [gene("v1", "G", "a:1-10")])
      runs.push(run_command("--edition v2 -w 100 c:1-100 genes@v1"))
    }
  })

  expect runs[0].exit_code == 0 and runs.all(run => run == runs[0])
  row_of(runs[0])
}

test "ties that overlap leave one blank, in whatever order the blocks come" {
  rivals = [link("a:21-60", "d:1-40", score: 900), link("a:41-80", "e:1-40", score: 900)]
  expect row_in_every_order(rivals) == "-".repeat(20) + " ".repeat(60) + "-".repeat(20)
}

test "a short tie is found among blocks that agree, in whatever order they come" {
  rivals = [
    link("a:21-60", "c:21-60", score: 900),
    link("a:41-80", "c:41-80", score: 900),
    link("a:51-55", "d:1-5", score: 900),
  ]
  expect row_in_every_order(rivals) == "-".repeat(50) + " ".repeat(5) + "-".repeat(45)
}

// ## Tracks with no features

test "a sequence that's spelled another way gets one warning, and the same figure" {
  run = run_with([main_link()], [gene("v1", "G", "A:31-60")], "{small_command} genes@v1")
  expect run.exit_code == 0 and run.stderr == warning("genes@v1")
  expect run.stdout == """
    c:1-100 in v2, 10 bases to a column

      1
      |.........

    genes@v1
      ----------  blocks
      (nothing to draw)

    genes@v1
      ----------  blocks
      (nothing to draw)

    Key  > forward   < reverse   = no direction   ~ runs off the edge   [2/3] piece 2 of 3
         Blocks: - same direction   x flipped   blank: nothing lands here

    genes@v1: 0 features, 0 bases = 0 mapped + 0 unmapped
      searched a:1-100

    genes@v1: 0 features, 0 bases = 0 mapped + 0 unmapped
      searched a:1-100

    """
}

test "there's no warning if a later track fails" {
  with_servers(() => {
    run = run_command("-e v2 c:1-100 genes@v2 typo@v2")
    expect run.exit_code == 1 and not run.stderr.contains("warning")
  })
}

// ## The command line

test "a wrong command line or setting exits with 2, and asks the servers nothing" {
  with_servers(() => {
    since = checkpoint()
    run = run_command(
      each(
        "b:1-10 genes@v1",
        "-e v2 b:0-10 genes@v1",
        "-e v2 b:1-10",
        "-e v2 b:1-10 genes",
        "-e v2 -w 0 b:1-10 genes@v1",
        "BLOCKS_URL=nowhere {command}",
        "FEATURES_URL= {command}",
      )
    )
    expect run.exit_code == 2 and run.stdout == "" and since.outgoing_calls("GET").is_empty()
  })
}

test "a wrong argument is named" {
  (arguments, name) = each(
    ("--edition v2 chr1:0-100 genes@v1", "REGION"),
    ("--edition v2 chr1:1-100 genes", "TRACK@EDITION"),
    ("chr1:1-100 genes@v1", "--edition"),
    ("--edition v2 --width 10001 chr1:1-100 genes@v1", "--width"),
    ("--edition v2 --join -1 chr1:1-100 genes@v1", "--join"),
    ("--edition v2 --join 1.5 chr1:1-100 genes@v1", "--join"),
    ("--edition v2 --join 9007199254740992 chr1:1-100 genes@v1", "--join"),
    ("--edition v2 --bed chr1:0-100 genes@v1", "REGION"),
    ("--edition v2 --bed --width 0 chr1:1-100 genes@v1", "--width"),
    ("--edition v2 --bed=true chr1:1-100 genes@v1", "--bed"),
    ("--edition v2 --max-gap -1 b:1-1000 genes@v1", "--max-gap"),
    ("--edition v2 --max-gap 1.5 b:1-1000 genes@v1", "--max-gap"),
    ("--edition v2 --max-gap 9007199254740992 b:1-100 genes@v1", "--max-gap"),
    ("--edition v2 b:100-1 genes@v1", "REGION"),
    ("--edition '' b:1-100 genes@v1", "--edition"),
    ("--edition v2 c:1-1000000", "TRACK@EDITION"),
    ("--edition v2 c:1-1000000 genes@", "TRACK@EDITION"),
    ("--edition v2 c:1-9007199254740992 genes@v1", "REGION"),
  )
  with_servers(() => {
    run = run_command(arguments)
    expect run.exit_code == 2 and run.stdout == "" and run.stderr.contains(name)
  })
}

test "with a command line that's right, it's a missing setting that's named" {
  arguments = each(
    "--edition v2 c:1-1000000 genes@v1",
    "--edition v2 --join 0 chr1:1-100 genes@v1",
    "--edition v2 --join 9007199254740991 chr1:1-100 genes@v1",
    "--edition v2 --bed chr1:1-100 genes@v1",
    "--edition v2 --join 20 chr1:1-100 genes@v1 --bed",
    "--edition v2 --bed --max-gap 0 b:1-3960000 genes@v1",
    "--edition v2 c\u{200e}:1-100 genes@v1",
    "-e v2 -w 10000 chr1:1,001-9,007,199,254,740,991 a@b@v1",
  )
  scenarios.run(main, autostart: false, () => {
    run = run_command(arguments)
    expect run.exit_code == 2 and run.stdout == "" and run.stderr.contains("FEATURES_URL")
  })
}

test "--help needs no servers" {
  stdout = """
    usage: twomaps [options] REGION TRACK@EDITION...
    Draws gene tracks from different editions of a genome in one figure. REGION is counted from 1,
    as in chr1:1001-2000. FEATURES_URL and BLOCKS_URL say where the two servers are.
      REGION              what to draw
      TRACK@EDITION       a track, and the edition that it was recorded against
      -e, --edition NAME  the edition that REGION and the figure are in (required)
      -w, --width N       the most columns to spread the region over (1 to 10000) (80 by default)
      --max-gap N         the longest gap between blocks to search, by default REGION's length (0 to 9007199254740991)
      --join N            draw a feature whole across insertions and deletions of up to N bases (0 to 9007199254740991) (0 by default)
      --bed               print the mapped pieces as BED, counted from 0, in place of the figure
      -h, --help

    """
  scenarios.run(main, autostart: false, () => {
    expect run_command("--help") == CommandResult { stdout }
  })
}
