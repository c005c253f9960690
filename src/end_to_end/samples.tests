// The inputs and the pieces of output that several files of end-to-end tests have in common.
import server/scenarios { CommandResult }
import ../fake_servers { Gene, Link, gene, link }
import ../model { read_list }

// ## Small worlds

pub const small_command = "--edition v2 --width 10 c:1-100 genes@v1"

pub fn main_link() -> Link { link("a:1-100", "c:1-100", score: 900) }
pub fn middle_gene() -> Gene { gene("v1", "G", "a:31-60") }
pub fn long_gene(name: Str = "G", strand: Str = "+") -> Gene { gene("v1", name, "a:11-70", strand) }

pub fn deletion_and_insertion() -> List<Link> {
  [link("a:1-30", "c:1-30"), link("a:34-50", "c:31-47"), link("a:51-100", "c:68-117")]
}

// ## What the command prints

pub fn warning(source: Str) -> Text {
  "twomaps: warning: {source} has no features here; check that track and sequence names match exactly\n"
}

pub fn note(source: Str, totals: Str) -> Text {
  "twomaps: note: {source} has {totals}; run without --bed to list the unmapped ones\n"
}

// A run that prints these lines for genes@v1, in which a space stands for a tab.
pub fn bed_of(lines: [Str]) -> CommandResult {
  body = lines.map(line => line.replace(" ", "\t") + "\n").join("")
  CommandResult { stdout: "# genes@v1\n{body}" }
}

// The lines below G's heading in the list, with one space between words.
pub fn rows_in(output: Str) -> List<Text> {
  lines = read_list(output)
  heading = lines.find_where(line => line.starts_with("G ")) else panic("G isn't listed")
  copy lines[heading + 1..]
}
