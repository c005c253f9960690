// Tests servers that send an item in one answer, and leave it out of another.
import server/scenarios { Peers, run_command }
import ../fake_servers { FakeServers, Gene, Lapse, gene, link }
import ../main { with_servers }

with scenarios
with Peers = FakeServers {}

fn expect_refusal(arguments: Str, take lapse: Lapse, complaint: Str, source: Str = "genes@v1") {
  Peers.set_lapse(lapse)
  with_servers(() => {
    run = run_command("-e v2 {arguments}")
    expect run.exit_code == 1 and run.stdout == ""
    expect run.stderr == "twomaps: can't fetch \"{source}\": {complaint}\n"
  })
}

test "a block that's sent for the figure and not for the gene is an error" {
  Peers.set(
    [link("a:1-100", "c:101-200", score: 5), link("a:1-100", "c:201-300", score: 5)],
    [gene("v1", "g", "a:11-40")],
  )
  (first, target) = each((1, "c:201-300"), (0, "c:101-200"))  // The rival is left out, or both are.
  expect_refusal(
    "c:101-300 genes@v1",
    Lapse { asking: [("side", "from")], items: [first, 1] },
    "the block server sent the block from a:1-100 to {target}, but not for a:1-100",
  )
}

test "a block into the figure that's only sent for a gene is an error, as its genes were missed" {
  Peers.set(
    [link("a:1-100", "c:101-200"), link("a:101-200", "c:201-300")],
    [gene("v1", "found", "a:91-110"), gene("v1", "missed", "a:151-160")],
  )
  expect_refusal(
    "c:101-300 genes@v1",
    Lapse { asking: [("side", "to")], items: [1] },
    "the block server sent the block from a:101-200 to c:201-300, but not for c:101-300",
  )
}

test "a rival outside the figure that's sent for one gene and not for another is an error" {
  Peers.set(
    [link("a:1-10", "c:1-10"), link("a:91-100", "c:11-20"), link("a:1-100", "d:1-100")],
    [gene("v1", "left", "a:1-5"), gene("v1", "right", "a:96-100")],
  )
  (start, end) = each(("1", "10"), ("91", "100"))
  expect_refusal(
    "c:1-20 genes@v1",
    Lapse { asking: [("side", "from"), ("start", start)], items: [1] },
    "the block server sent the block from a:1-100 to d:1-100, but not for a:{start}-{end}",
  )
}

test "an answer for a region with no features is checked too" {
  Peers.set([link("a:1-10", "c:1-10"), link("s:1-10", "c:11-20")], [gene("v1", "g", "a:1-5")])
  expect_refusal(
    "c:1-20 genes@v1",
    Lapse { asking: [("side", "from"), ("sequence", "s")], items: [0] },
    "the block server sent the block from s:1-10 to c:11-20, but not for s:1-10",
  )
}

test "a rival that's sent for one track and not for another is an error" {
  genes = [gene("v1", "g", "a:1-5"), Gene { ..gene("v1", "r", "a:1-5"), track: "repeats" }]
  Peers.set([link("a:1-10", "c:1-10"), link("a:1-10", "d:1-10")], genes)
  (after, source) = each((0, "repeats@v1"), (1, "genes@v1"))
  expect_refusal(
    "c:1-20 repeats@v1 genes@v2 genes@v1",
    Lapse { asking: [("side", "from")], after, items: [1] },
    "the block server sent the block from a:1-10 to d:1-10, but not for a:1-10",
    source,
  )
}

test "a rival that one track lacks is noticed among many tracks, wherever it comes" {
  genes = [gene("v1", "g", "a:1-50"), Gene { ..gene("v1", "r", "a:1-45"), track: "repeats" }]
  Peers.set([link("a:1-10", "c:1-10"), link("a:41-50", "d:1-10")], genes)
  var sources = List.filled_by(40, i => "empty{i}@v{1 + i % 2 * 2}")
  sources.insert(each(0, 40), "genes@v1")
  sources.insert(each(0, 15, 21, 41), "repeats@v1")
  expect_refusal(
    "c:1-20 {sources.join(" ")}",
    Lapse { asking: [("side", "from"), ("end", "45")], items: [1] },
    "the block server sent the block from a:41-50 to d:1-10, but not for a:1-45",
    "repeats@v1",
  )
}

test "a feature that's sent for one of its regions and not for another is an error" {
  Peers.set([link("a:1-10", "c:1-10"), link("a:91-100", "c:11-20")], [gene("v1", "g", "a:1-100")])
  expect_refusal(
    "c:1-20 genes@v1",
    Lapse { asking: [("track", "genes"), ("end", "100")], items: [0] },
    "the feature server sent the feature g, but not for a:91-100",
  )
}

test "a track that's named twice doesn't contradict itself" {
  Peers.set([], [gene("v2", "g", "b:1-5")])
  Peers.set_lapse(Lapse { asking: [("track", "genes")], after: 1, items: [0] })
  with_servers(() => {
    run = run_command("-e v2 b:1-10 genes@v2 genes@v2")
    expect run.exit_code == 0 and run.stdout.count("genes@v2: 1 feature") == 2
  })
}
