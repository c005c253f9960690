// Tests what --bed prints.
import server/scenarios { CommandResult, Peers, run_command, set_peer }
import ../fake_servers { FakeServers, Gene, Link, link }
import ../main { run_with, with_servers }
import ./samples { bed_of, deletion_and_insertion, long_gene, note, warning }

with scenarios
with Peers = FakeServers {}

const bed_command = "--edition v2 --bed c:1-100 genes@v1"

fn shifted() -> Link { link("a:1-100", "c:21-120") }

fn run_bed(links: List<Link>, genes: List<Gene>, options: Str = "") -> CommandResult {
  run_with(links, genes, "{bed_command} {options}")
}

test "a BED line counts from 0, and leaves out the end" {
  expect run_bed([shifted()], [long_gene()]) == bed_of(["c 30 90 G 0 +"])
}

test "a flip turns a BED line round, if its gene has a direction" {
  (recorded, landed) = each(("+", "-"), ("-", "+"), (".", "."))
  expect run_bed([link("a:1-100", "c:11-110", "-")], [long_gene("G", recorded)])
    == bed_of(["c 40 100 G 0 {landed}"])
}

test "each piece has a BED line, and a joined piece has one for its whole stretch" {
  links = [link("a:1-30", "c:61-90"), link("a:31-100", "c:111-180")]
  expect run_bed(links, [long_gene()]) == bed_of(["c 70 90 G[1/2] 0 +", "c 110 150 G[2/2] 0 +"])
  expect run_bed(links, [long_gene()], "--join 20") == bed_of(["c 70 150 G* 0 +"])
}

test "a piece on another sequence has a BED line too" {
  expect run_bed([link("a:1-30", "d:1-30"), link("a:31-100", "c:81-150")], [long_gene()])
    == bed_of(["c 80 120 G[2/2] 0 +", "d 10 30 G[1/2] 0 +"])
}

test "a gene's name can't add a field or a line to the BED, or leave a field empty" {
  (name, label) = each(("A\tB", "A\u{fffd}B"), ("A\r\nB", "A\u{fffd}\u{fffd}B"), ("", "."))
  expect run_bed([shifted()], [long_gene(name)]) == bed_of(["c 30 90 {label} 0 +"])
}

test "nor can a sequence's name, and a piece of a nameless gene keeps its number" {
  expect run_bed([link("a:1-30", "d\t\n:1-30"), link("a:31-100", "c:81-150")], [long_gene("")])
    == bed_of(["c 80 120 [2/2] 0 +", "d\u{fffd}\u{fffd} 10 30 [1/2] 0 +"])
}

test "an edition's name can't add a line to the BED" {
  with_servers(() => {
    run = run_command("-e v\u{2028}2 --bed c:1-100 genes@v\u{2028}2")
    expect run.stdout == "# genes@v\u{fffd}2\n"
  })
}

test "BED lines are sorted as they're printed, with text by code point" {
  names: [Str] = ["\u{1f331}", "\t", "\n", "é", "a", "Z", "", "-"]
  genes = names.map(name => long_gene(name)) + [long_gene("a", "."), long_gene("a", "-")]
  expect run_bed([shifted()], genes) == bed_of([
    "c 30 90 - 0 +",
    "c 30 90 . 0 +",
    "c 30 90 Z 0 +",
    "c 30 90 a 0 +",
    "c 30 90 a 0 -",
    "c 30 90 a 0 .",
    "c 30 90 é 0 +",
    "c 30 90 \u{fffd} 0 +",
    "c 30 90 \u{fffd} 0 +",
    "c 30 90 \u{1f331} 0 +",
  ])
}

test "a tied or dropped gene has no BED line, and doesn't vanish without a word" {
  links: List<Link> = each(
    [shifted(), link("a:1-100", "d:1-100")],
    [link("a:1-10", "c:1-10"), link("a:71-100", "c:11-40")],
  )
  stderr = note("genes@v1", "60 bases = 0 mapped + 60 unmapped")
  expect run_bed(links, [long_gene()]) == CommandResult { ..bed_of([]), stderr }
}

test "the bases that a joined BED line lost are reported as unmapped" {
  stderr = note("genes@v1", "60 bases = 57 mapped + 3 unmapped")
  expect run_bed(deletion_and_insertion(), [long_gene()], "--join 20")
    == CommandResult { ..bed_of(["c 10 87 G* 0 +"]), stderr }
}

test "a track with no features has its comment in the BED, and its warning" {
  expect run_bed([shifted()], []) == CommandResult { ..bed_of([]), stderr: warning("genes@v1") }
}

test "there's no BED if the feature server answers 404" {
  Peers.set([shifted()], [])
  with_servers(() => {
    set_peer("features", :status(404))
    run = run_command(bed_command)
    expect run.exit_code == 1 and run.stdout == ""
  })
}

test "there's no BED if a later track fails" {
  run = run_bed([shifted()], [long_gene()], "typo@v1")
  expect run.exit_code == 1 and run.stdout == ""
}
