// Tests servers that answer some calls with a 429.
import server/scenarios { CommandResult, Peers, run_command }
import ../fake_servers { FakeServers, RateLimit, gene, link }
import ../main { run_with, with_servers }
import ./samples { bed_of }

with scenarios
with Peers = FakeServers {}

// Asks for the BED of a region that comes from this many scaffolds, each with a gene.
fn run_on_scaffolds(count: Int) -> CommandResult {
  run_with(
    List.filled_by(count, i => link("s{i}:1-100", "c:{100 * i + 1}-{100 * i + 100}", score: 900)),
    List.filled_by(count, i => gene("v1", "G{i}", "s{i}:11-70")),
    "--edition v2 --bed c:1-{100 * count} genes@v1",
  )
}

test "a region from many scaffolds is fetched in spite of a rate limit" {
  (count, limit) = each(
    (8, RateLimit { calls: 15 }),
    (30, RateLimit { calls: 3 }),
    (30, RateLimit { calls: 3, retry_after: "1" }),
  )
  lines = List.filled_by(count, i => "c {100 * i + 10} {100 * i + 70} G{i} 0 +")
  Peers.set_rate_limit(limit)
  expect run_on_scaffolds(count) == bed_of(lines.map(line => line[..]))
}

test "a call isn't given up while its server answers others, in whatever order they come" {
  Peers.set(List.filled_by(5, i => link("s{i}:1-1", "b:{i + 1}-{i + 1}")), [])
  with_servers(() => {
    unlimited = run_command("-e v2 b:1-5 genes@v1")
    Peers.set_rate_limit(RateLimit { calls: 1, period: 100s, retry_after: "25" })
    expect simulate(only: [], () => run_command("-e v2 b:1-5 genes@v1")) == unlimited
  })
}

test "a 429 that overtakes a good answer doesn't end the two minutes" {
  Peers.set([link("s0:1-1", "b:1-1"), link("s1:1-1", "b:2-2")], [])
  with_servers(() => {
    unlimited = run_command("-e v2 b:1-2 genes@v1")

    // Both of the feature server's calls are refused, and two minutes later just one is.
    Peers.set_rate_limit(RateLimit { calls: 1, period: 2m, retry_after: "120", answer_time: 5s })
    expect run_command("-e v2 b:1-2 genes@v1") == unlimited
  })
}

test "a server that only sends 429 is given up after two minutes, or at once if it asks for more" {
  (limit, seconds) =
    each((RateLimit { calls: 0 }, 120), (RateLimit { calls: 0, retry_after: "3600" }, 0))
  Peers.set_rate_limit(limit)
  started = Clock.monotonic()
  run = run_on_scaffolds(8)
  expect run.exit_code == 1 and run.stdout == "" and run.stderr.contains("429")
  expect (Clock.monotonic() - started).seconds() == seconds
}
