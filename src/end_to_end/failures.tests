// Tests servers that are down, slow or wrong, or that say they failed.
import server/scenarios { Behavior, Peers, checkpoint, run_command, set_peer, set_peer_behavior }
import ../fake_servers { FakeServers, gene, link }
import ../main { run_with, with_servers }
import ./samples { command, main_link, middle_gene, small_command, stock_servers, whole_output }

with scenarios
with Peers = FakeServers {}

test "a track or an edition that a server doesn't know is an error, even after a good track" {
  stock_servers()
  with_servers(() => {
    (source, server) = each(("typo@v1", "the feature server"), ("genes@v0", "the block server"))
    run = run_command("{command} {source}")
    expect run.exit_code == 1 and run.stdout == ""
    expect run.stderr.contains(source) and run.stderr.contains(server)
  })
}

test "a block with no name for a sequence is an error" {
  nameless = each(link(":1-100", "b:1-100"), link("a:1-100", ":1-100", score: 2))
  links = [link("a:1-100", "b:1-100"), nameless]
  run = run_with(links, [gene("v1", "g", "a:11-30")], "-e v2 b:1-100 genes@v1")
  expect run.exit_code == 1 and run.stdout == "" and run.stderr.contains("no name")
}

test "a server that's down is tried three times" {
  with_servers(() => {
    set_peer("blocks", :status(503))
    since = checkpoint()
    expect run_command(command).exit_code == 1
    expect since.outgoing_calls("GET /blocks").size == 3
  })
}

test "a server that hangs or doesn't send JSON gives no figure" {
  stock_servers()
  with_servers(() => {
    behavior = each(Behavior { delay: 1h }, Behavior { body: "<html>" })
    set_peer_behavior(each("features", "blocks"), behavior)
    run = run_command(command)
    expect run.exit_code == 1 and run.stdout == ""
  })
}

test "a call gets 30 seconds" {
  Peers.set([], [gene("v2", "g", "b:1-10")])
  with_servers(() => {
    (delay, exit_code) = each((29s, u8(0)), (31s, 1))
    set_peer_behavior("features", Behavior { delay })
    expect run_command("-e v2 b:1-10 genes@v2").exit_code == exit_code
  })
}

test "a server gets four calls at once, and no more" {
  (regions, rounds) = each((4, 1), (5, 2))
  Peers.set(List.filled_by(regions, i => link("s{i}:1-1", "b:{i + 1}-{i + 1}")), [])
  with_servers(() => {
    set_peer_behavior("features", Behavior { delay: 10s })
    started = Clock.monotonic()
    expect run_command("-e v2 b:1-10 genes@v1").exit_code == 0
    expect (Clock.monotonic() - started).seconds() == rounds * 10
  })
}

test "whichever calls fail, there's the whole figure or none" {
  stock_servers()
  with_servers(() => {
    set_peer("features", :flaky(20))
    set_peer("blocks", :flaky(20))
    run = simulate(only: [], () => run_command(command))
    expect (run.exit_code, run.stdout[..]) == (0, whole_output)
      or (run.exit_code, run.stdout[..]) == (1, "")
  })
}

test "the order in which calls are answered makes no difference" {
  Peers.set(
    List.filled_by(
      6,
      i => link("s{i}:1-5", "b:{5 * i + 1}-{5 * i + 5}", if i % 2 == 0 { "+" } else { "-" }),
    ),
    List.filled_by(6, i => gene("v1", "g{i}", "s{i}:2-{i + 3}")),
  )
  with_servers(() => {
    calm = run_command("-e v2 b:1-30 genes@v1")
    expect calm.stdout.contains("6 features, 27 bases = 21 mapped + 6 unmapped")
    expect simulate(only: [], () => run_command("-e v2 b:1-30 genes@v1")) == calm
  })
}

// ## A server that says it failed

const unavailable = `{"items": [], "error": "database unavailable"}`

test "a feature server's error isn't taken for an empty track" {
  Peers.set([main_link()], [])
  with_servers(() => {
    set_peer_behavior("features", Behavior { body: unavailable })
    since = checkpoint()
    run = run_command(small_command)
    expect run.exit_code == 1 and run.stdout == ""
    expect run.stderr.contains("the feature server reported an error")
    expect run.stderr.contains("database unavailable")
    expect since.outgoing_calls("GET /features").size == 1
  })
}

test "a block server's error on a later page doesn't hide a rival" {
  Peers.set([main_link(), link("a:31-60", "d:1-30", score: 900)], [middle_gene()])
  Peers.set_quirk(:second_block_pages(unavailable))
  with_servers(() => {
    run = run_command(small_command)
    expect run.exit_code == 1 and run.stdout == ""
    expect run.stderr.contains("the block server reported an error")
  })
}

test "whichever page reports an error, there's no figure, and its server is named" {
  stock_servers()
  with_servers(() => {
    expect run_command(command).exit_code == 0
    senders = copy Peers.senders
    for at, sender in senders {
      Peers.set_quirk(:adds_to(Peers.senders.size + at, `"error": "oops"`))
      run = run_command(command)
      server = if sender == "blocks" { "block" } else { "feature" }
      expect run.exit_code == 1 and run.stdout == ""
      expect run.stderr.contains("the {server} server reported an error")
    }
  })
}

test "an error of null is no error, and other unknown fields are skipped" {
  Peers.set([main_link()], [middle_gene()])
  Peers.set_quirk(:adds(`"error": null, "total": 1`))
  with_servers(() => {
    run = run_command(small_command)
    expect run.exit_code == 0 and run.stderr == ""
    expect run.stdout.contains("\n  ----------  blocks\n     >>>\n     G\n")
  })
}
