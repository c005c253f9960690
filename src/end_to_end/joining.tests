// Tests --join on a gene at a:11-70.
import server/scenarios { Peers }
import ../fake_servers { FakeServers, Link, link }
import ../main { run_with }
import ../model { read_drawings }
import ./samples { deletion_and_insertion, long_gene, rows_in, small_command }

with scenarios
with Peers = FakeServers {}

// What's printed for the long gene.
fn figure_for(links: List<Link>, options: Str = "--join 20") -> Text {
  run = run_with(links, [long_gene()], "{small_command} {options}")
  expect run.exit_code == 0 and run.stderr == ""
  run.stdout
}

// Each bar's label, and the bar in the figure's ten columns with any edge mark after them.
fn bars_in(output: Str) -> List<Text> {
  read_drawings(output)[0].bars.map(bar => {
    "{bar.label.text} [{(" ".repeat(bar.body.column) + bar.body.text).pad_end(10)}]"
  })
}

test "a gene is one bar across a deletion and an insertion" {
  output = figure_for(deletion_and_insertion())
  expect bars_in(output) == ["G* [ >>>>.>>> ]"]
  expect output.ends_with("""
    genes@v1: 1 feature, 60 bases = 57 mapped + 3 unmapped
      0 intact, 1 joined, 0 split, 0 unplaced
      searched a:1-83

      G a:11-70 (+): 60 bases = 57 mapped + 3 unmapped
        1/1  a:11-70  60  to c:11-87 (+), joined: 60 - 3 lost + 20 gained = 77
                            lost a:31-33
                            gained c:48-67

    """)
}

test "--join 0 changes nothing" {
  expect figure_for(deletion_and_insertion(), "--join 0")
    == figure_for(deletion_and_insertion(), "")
}

test "a gap that's one base too long still splits a gene" {
  output = figure_for(deletion_and_insertion(), "--join 19")
  expect bars_in(output) == ["G*[1/2] [ >>>>     ]", "G[2/2] [      >>> ]"]
  expect output.contains("\n  0 intact, 0 joined, 1 split, 0 unplaced\n")
  expect rows_in(output) == [
    "1/2 a:11-50 40 to c:11-47 (+), joined: 40 - 3 lost + 0 gained = 37",
    "lost a:31-33",
    "2/2 a:51-70 20 to c:68-87 (+)",
  ]
}

test "flipped pieces join" {
  output = figure_for([link("a:1-30", "c:71-100", "-"), link("a:34-100", "c:1-67", "-")])
  expect bars_in(output) == ["G* [   <<<<<< ]"]
  expect rows_in(output) == [
    "1/1 a:11-70 60 to c:31-90 (-), flipped, joined: 60 - 3 lost + 3 gained = 60",
    "lost a:31-33",
    "gained c:68-70",
  ]
}

test "nothing joins across a tie, an overlap or a flip" {
  links: List<Link> = each(
    [link("a:1-100", "c:1-100"), link("a:31-33", "d:1-3")],
    [link("a:1-40", "c:1-40"), link("a:41-100", "c:40-99")],
    [link("a:1-30", "c:1-30"), link("a:31-33", "c:31-33", "-"), link("a:34-100", "c:34-100")],
  )
  key = "     Joined: * has small gaps   . none of its bases lands here\n"
  tally = "  0 intact, 0 joined, 1 split, 0 unplaced\n"
  expect figure_for(links)
    == figure_for(links, "")
      .replace("lands here\n", "lands here\n{key}")
      .replace("  searched", "{tally}  searched")
}

test "pieces join across the figure's edge" {
  output = figure_for([link("a:1-30", "c:61-90"), link("a:31-100", "c:111-180")])
  expect bars_in(output) == ["G* [       >>.~]"]
  expect rows_in(output)
    == ["1/1 a:11-70 60 to c:71-150 (+), joined: 60 - 0 lost + 20 gained = 80", "gained c:91-110"]
}

test "a joined piece's label moves left at the right edge" {
  name = "A_long_gene_name_here_that_is_long"
  links = [link("a:1-30", "c:61-90", score: 900), link("a:31-100", "c:111-180", score: 900)]
  output = run_with(links, [long_gene(name)], "--edition v2 --join 20 c:1-100 genes@v1").stdout
  expect output.contains("\n{" ".repeat(37)}>>>>>>>>>>.....~\n{" ".repeat(17)}{name}*\n")
}

test "unmapped bases at an end aren't part of a joined piece" {
  output = figure_for([link("a:13-30", "c:13-30"), link("a:34-100", "c:31-97")])
  expect bars_in(output) == ["G*[2/2] [ >>>>>>   ]"]
  expect output.contains("\n  0 intact, 0 joined, 1 split, 0 unplaced\n")
  expect output.contains("G a:11-70 (+): 60 bases = 55 mapped + 5 unmapped")
  expect rows_in(output) == [
    "1/2 a:11-12 2 unmapped: no block covers it",
    "2/2 a:13-70 58 to c:13-67 (+), joined: 58 - 3 lost + 0 gained = 55",
    "lost a:31-33",
  ]
}

test "a joined piece isn't drawn if the figure is all in what it gained" {
  links = [
    link("a:1-30", "c:1-30"),
    link("a:31-100", "c:51-120"),
    link("a:11-20", "c:31-40", score: 0),
  ]
  output = run_with(links, [long_gene()], "-e v2 --join 20 c:31-50 genes@v1").stdout
  expect output.contains("(nothing to draw)")
  expect rows_in(output) == [
    "1/1 a:11-70 60 to c:11-90 (+), outside the figure, joined: 60 - 0 lost + 20 gained = 80",
    "gained c:31-50",
  ]
}
