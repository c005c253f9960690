// The inputs and the pieces of output that several files of end-to-end tests have in common.
import server/scenarios { CommandResult, Peers }
import ../fake_servers { FakeServers, Gene, Link, gene, link }
import ../model { read_list }

with Peers = FakeServers {}

// ## One figure with a bit of everything

pub const command = "--edition v2 --width 30 b:101-400 genes@v2 genes@v1"

pub fn stock_servers() {
  links = [
    link("a:1-100", "b:101-200"),
    link("a:121-220", "b:201-300", "-"),
    link("a:221-300", "b:321-400"),
    link("a:251-300", "c:1-50"),
  ]
  Peers.set(links, [
    gene("v2", "same", "b:111-150"),
    gene("v1", "same", "a:11-50"),
    gene("v1", "torn", "a:81-150"),
    gene("v1", "turned", "a:181-220"),
    gene("v1", "twin", "a:261-290", "-"),
  ])
}

pub const whole_output = """
  b:101-400 in v2, 10 bases to a column

             200       300
    .........|.........|..........

  genes@v2
     >>>>
     same

  genes@v1
    ----------xxxxxxxxxx  ---       blocks
     >>>>   >>
     same   torn[1/3]
              <<<<   <<<
              turned torn[3/3]

  Key  > forward   < reverse   = no direction   ~ runs off the edge   [2/3] piece 2 of 3
       Blocks: - same direction   x flipped   blank: nothing lands here

  genes@v2: 1 feature, 40 bases = 40 mapped + 0 unmapped

  genes@v1: 4 features, 180 bases = 130 mapped + 50 unmapped
    searched a:1-300

    torn a:81-150 (+): 70 bases = 50 mapped + 20 unmapped
      1/3  a:81-100   20  to b:181-200 (+)
      2/3  a:101-120  20  unmapped: no block covers it
      3/3  a:121-150  30  to b:271-300 (-), flipped

    twin a:261-290 (-): 30 bases = 0 mapped + 30 unmapped
      1/1  a:261-290  30  unmapped: 2 equally good destinations
                            b:361-390 (-)
                            c:11-40 (-), outside the figure

  """

// ## Small worlds

pub const small_command = "--edition v2 --width 10 c:1-100 genes@v1"

pub fn main_link() -> Link { link("a:1-100", "c:1-100", score: 900) }
pub fn middle_gene() -> Gene { gene("v1", "G", "a:31-60") }
pub fn long_gene(name: Str = "G", strand: Str = "+") -> Gene { gene("v1", name, "a:11-70", strand) }

pub fn deletion_and_insertion() -> List<Link> {
  [link("a:1-30", "c:1-30"), link("a:34-50", "c:31-47"), link("a:51-100", "c:68-117")]
}

// ## What the command prints

pub fn warning(source: Str) -> Text {
  "twomaps: warning: {source} has no features here; check that track and sequence names match exactly\n"
}

pub fn note(source: Str, totals: Str) -> Text {
  "twomaps: note: {source} has {totals}; run without --bed to list the unmapped ones\n"
}

// A run that prints these lines for genes@v1, in which a space stands for a tab.
pub fn bed_of(lines: [Str]) -> CommandResult {
  body = lines.map(line => line.replace(" ", "\t") + "\n").join("")
  CommandResult { stdout: "# genes@v1\n{body}" }
}

// The lines below G's heading in the list, with one space between words.
pub fn rows_in(output: Str) -> List<Text> {
  lines = read_list(output)
  heading = lines.find_where(line => line.starts_with("G ")) else panic("G isn't listed")
  copy lines[heading + 1..]
}
