import settings
import server/scenarios { Peers }
import ./fake_servers { FakeServers, gene, link, run_beside_servers }
import ./helpers { region }
import ./service { Service }

with scenarios
with Peers = FakeServers {}

// Prints a line for each feature that's gathered for b:101-200 of v2, with its pieces' fates.
fn print_track() -> u8 {
  track = {
    features = Service("the feature server", settings.url("FEATURES_URL") else return 2)
    blocks = Service("the block server", settings.url("BLOCKS_URL") else return 2)
    Servers {
      features: FeatureServer { service: features },
      blocks: BlockServer { service: blocks },
    }.track(
      Source { track: "genes", edition: "v1" },
      View { edition: "v2", region: region("b:101-200") },
      100,
    )
  } catch _ {
    return 1
  }

  for carried in track.features {
    fates = carried.pieces.map(piece => match piece.fate {
      :mapped(landing) => "{landing.region}"
      :unaligned => "unaligned"
      :tied(_) => "tied"
    })

    Console.print("{carried.feature.id} {fates.join(" ")}")
  }

  0
}

fn expect_track(expected: Str) {
  run_beside_servers(print_track, () => {
    run = scenarios.run_command("")
    expect run.exit_code == 0 and run.stdout == expected
  })
}

test "a feature is found by a single base at either edge of the view, and not by the next" {
  Peers.set(
    [link("a:1001-2000", "b:1-1000")],
    [
      gene("v1", "before", "a:1091-1100"),
      gene("v1", "first", "a:1091-1101"),
      gene("v1", "last", "a:1200-1210"),
      gene("v1", "after", "a:1201-1210"),
    ],
  )
  expect_track("first b:91-101\nlast b:200-210\n")
}

test "a tie is seen even if the other destination is outside the view" {
  Peers.set(
    [link("a:1-100", "b:101-200"), link("a:1-100", "c:1-100")],
    [gene("v1", "g", "a:11-20")],
  )
  expect_track("g tied\n")
}

test "a better destination outside the view wins" {
  links = [link("a:1-100", "b:101-200"), link("a:1-100", "c:1-100", score: 2)]
  Peers.set(links, [gene("v1", "g", "a:11-20")])
  expect_track("g c:11-20\n")
}

test "the part of a feature that's beyond the searched region is mapped too" {
  Peers.set(
    [link("a:1-100", "b:101-200"), link("a:101-200", "c:1-100")],
    [gene("v1", "g", "a:91-110")],
  )
  expect_track("g b:191-200 c:1-10\n")
}

test "a gene that was dropped from between its neighbors is found" {
  Peers.set(
    [link("a:1-50", "b:101-150"), link("a:101-150", "b:151-200")],
    [gene("v1", "g", "a:61-70")],
  )
  expect_track("g unaligned\n")
}

test "a feature that overlaps two searched regions is kept once" {
  Peers.set(
    [link("a:1-50", "b:101-150"), link("a:501-550", "b:151-200")],
    [gene("v1", "g", "a:41-510")],
  )
  expect_track("g b:141-150 unaligned b:151-160\n")
}

test "a source is a track and an edition" {
  expect Source.read("a@b@v1") == Source { track: "a@b", edition: "v1" }
  expect Source.read(each("genes", "genes@", "@v1")) is none
}
