// Tests names that have control characters, direction marks or quotes in them.
import shlex
import server/scenarios { Peers }
import ../fake_servers { FakeServers, Lapse, Link, gene, link }
import ../main { run_with }
import ./samples { long_gene, main_link, rows_in }

with scenarios
with Peers = FakeServers {}

test "a direction mark in the figure's edition is replaced in the title" {
  edition = "v\u{200e}2"
  Peers.new_edition = edition
  run = run_with([main_link()], [long_gene()], "--edition {edition} c:1-100 genes@v1")
  expect run.exit_code == 0
  expect run.stdout.lines()[0] == "c:1-100 in v\u{fffd}2, 2 bases to a column"
}

test "a server's names can't send commands to the terminal or forge a line" {
  genes = [gene("v1", "\u{1b}[2J\n", "a\n:6-15")]
  output = run_with([link("a\n:1-10", "b:1-10")], genes, "-e v2 b:1-20 genes@v1").stdout
  expect output.contains("\u{fffd}[2J\u{fffd} a\u{fffd}:6-15") and not output.has('\u{1b}')
}

test "a sequence whose name has a direction mark isn't listed as the one without it" {
  mark = each("\u{200e}", "\u{200f}", "\u{61c}")
  links = [link("a:1-30", "c{mark}:1-30"), link("a:31-100", "c:81-150")]
  expect rows_in(run_with(links, [long_gene()], "--edition v2 c:1-100 genes@v1").stdout) == [
    "1/2 a:11-30 20 to c\u{fffd}:11-30 (+), outside the figure",
    "2/2 a:31-70 40 to c:81-120 (+)",
  ]
}

// A figure whose list has every kind of row, its BED, and the errors that give a name.
type Showing =
  | figure
  | bed
  | unknown_track
  | backward_gene
  | gene_without_strand
  | uneven_block
  | block_without_strand
  | missing_block
  | missing_gene

// All that's printed when each sequence, gene and extra track has this in its name.
fn printed_with(mark: Str, showing: Showing) -> Text {
  (a, c, d) = ("a{mark}", "c{mark}", "d{mark}")
  var links: List<Link> = [
    link("{a}:1-10", "{c}:1-10"),
    link("{a}:13-20", "{c}:15-22"),
    link("{a}:21-30", "{d}:1-10"),
    link("{a}:31-100", "{c}:31-100"),
    link("{a}:31-40", "{d}:31-40"),
  ]
  var named = gene("v1", "g{mark}", "{a}:1-50"), lapse = Lapse { asking: [], items: [] }
  var words: List<Text> = ["-e", "v2", "--join", "5", "--max-gap", "0", "{c}:1-100", "genes@v1"]
  match showing {
    :figure => words.push("empty{mark}@v1")
    :bed => words.append(["empty{mark}@v1", "--bed"])
    :unknown_track => words.push("typo{mark}@v1")
    :backward_gene => named = gene("v1", "g{mark}", "{a}:9-2")
    :gene_without_strand => named.strand = "?"
    :uneven_block => links.push(link("{a}:1-2", "{c}:1-3"))
    :block_without_strand => links.push(link("{a}:1-2", "{c}:1-2", "?"))
    :missing_block => lapse = Lapse { asking: [("side", "from")], items: [0] }
    :missing_gene => lapse = Lapse { asking: [("track", "genes")], items: [0] }
  }

  Peers.set_lapse(lapse)
  run = run_with(links, [named], shlex.join(words))
  expect (run.exit_code == 0) == (showing is :figure | :bed)
  run.stdout + run.stderr
}

// An argument can't hold a zero byte, and the fake servers' places are cut at `:` and `-`.
type NameChar = Char where it is not '\0' | ':' | '-'

fn expect_shown_alike(c: Char) {
  showing = each(Showing.all)
  var shown = if c.is_unsafe_to_print() { "\u{fffd}" } else { "{c}" }

  // An error puts the name in quotes.
  if (c is '"' | '\\') and showing is not :figure | :bed { shown = "\\x{Int(c).hex(2)}" }
  count = printed_with("é·é", showing).count("é·é")
  expect count > 0 and printed_with("é{c}é", showing).count("é{shown}é") == count
}

test "a name is printed the same way wherever it appears" (c: NameChar) { expect_shown_alike(c) }

test "so is one with a quote, or a character that can't be seen" {
  expect_shown_alike(
    each(
      " \"\\\t\n\u{1b}\u{7f}\u{85}\u{ad}\u{61c}\u{200b}\u{200e}\u{200f}\u{2028}\u{202e}\u{2066}\u{feff}".char_list()
    )
  )
}
