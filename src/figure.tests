import ./blocks { Block }
import ./helpers { block, converted_track, region }

// The lines of one track, drawn over b:11-30 with a base to a column.
fn track_lines(blocks: List<Block>, features: [(Str, Str, Strand)]) -> List<Text> {
  view = View { edition: "v2", region: region("b:11-30") }
  lines = draw(view, [converted_track(blocks, features)], 80, 0)
  copy lines[6..lines.size - 3]
}

test "a feature across a flip is drawn in numbered pieces, and the flipped one turns round" {
  blocks = [block("a:1-5", "b:11-15"), block("a:6-18", "b:18-30", true)]
  expect track_lines(blocks, [("g", "a:3-8", :forward)])
    == ["  -----  xxxxxxxxxxxxx  blocks", "    >>>            <<<", "    g[1/2]      g[2/2]"]
}

test "features that touch are stacked, and those that run off an edge are marked" {
  features: [(Str, Str, Strand)] = [
    ("left", "a:10-14", :backward),
    ("next", "a:15-15", :unknown),
    ("end", "a:29-31", :forward),
  ]
  expect track_lines([block("a:1-40", "b:1-40")], features) == [
    "  --------------------  blocks",
    " ~<<<<              >>~",
    "  left             end",
    "      =",
    "      next",
  ]
}

test "a tied feature is drawn at neither destination" {
  blocks = [block("a:1-5", "b:11-15"), block("a:1-5", "b:21-25")]
  expect track_lines(blocks, [("g", "a:1-5", :forward)])
    == ["                        blocks", "  (nothing to draw)"]
}

test "wide and control characters in a label don't move its neighbor" {
  features: [(Str, Str, Strand)] = [("稲\n", "a:11-11", :forward), ("g", "a:16-16", :forward)]
  expect track_lines([block("a:1-40", "b:1-40")], features)[1..] == ["  >    >", "  稲\u{fffd}  g"]
}

type Offset = Int where 0 <= it <= 19

test "no bar hides another" (spans: List<(Offset, Offset)>) {
  places = spans.map(((a, b)) => "a:{11 + min(a, b)}-{11 + max(a, b)}")
  lines = track_lines(
    [block("a:1-40", "b:1-40")],
    places.map(place => ("g"[..], place[..], Strand.forward)),
  )
  for offset in 0..20 {
    expect lines.count(line => line.get(margin + offset) == '>')
      == spans.count(((a, b)) => min(a, b) <= offset <= max(a, b))
  }
}

test "each bar goes in the first lane that has room" (shapes: List<(Offset, Offset, Offset)>) {
  bars = shapes.map(((column, length, letters)) => Bar {
    body: Placed { column, text: ">".repeat(1 + length / 4) },
    label: Placed { column, text: "g".repeat(letters / 4) },
  })

  var lanes = List<List<Bar>>()
  for next in bars.sorted_by(each => each.body.column) {
    has_room = lanes.map(lane => {
      lane.all(other => max(other.body.end(), other.label.end()) < next.body.column)
    })

    if has_room.find(true) is some(at) { lanes[at].push(next) } else { lanes.push([next]) }
  }

  expect into_lanes(bars) == lanes
}
