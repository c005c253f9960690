import ./helpers { block, region }

// It makes no difference whether the bases around the feature are wanted too.
fn carry(feature: Str, blocks: List<Block>) -> List<Piece> {
  Atlas(region("a:1-1000"), blocks, [region(each(feature, "a:1-1000"))]).carry(region(feature).span)
}

fn piece(source: Str, take fate: Fate) -> Piece { Piece { source: region(source).span, fate } }

fn landing(place: Str, is_flipped: Bool = false) -> Landing {
  Landing { region: region(place), is_flipped }
}

test "a feature across a deletion and a flip comes in three pieces" {
  expect carry("a:91-130", [block("a:1-100", "b:1-100"), block("a:111-200", "b:101-190", true)])
    == [
      piece("a:91-100", :mapped(landing("b:91-100"))),
      piece("a:101-110", :unaligned),
      piece("a:111-130", :mapped(landing("b:171-190", true))),
    ]
}

test "a feature that fills a block exactly stays whole" {
  blocks = [block("a:1-10", "c:1-10"), block("a:11-20", "b:1-10"), block("a:21-30", "d:1-10")]
  expect carry("a:11-20", blocks) == [piece("a:11-20", :mapped(landing("b:1-10")))]
}

test "a feature with two equally good destinations is mapped to neither" {
  expect carry("a:11-20", [block("a:1-100", "b:1-100"), block("a:11-20", "c:1-10")])
    == [piece("a:11-20", :tied([landing("b:11-20"), landing("c:1-10")]))]
}

// ## A model, which takes one base at a time and counts from one

type Small = Int where 1 <= it <= 12
type Score = Int where 0 <= it <= 1
data Sketch { from: Small, to: Small, length: Small, is_flipped: Bool, score: Score }

// Each best destination of the base, as a position and whether it's flipped.
fn model_destinations(sketches: [Sketch], base: Int) -> List<(Int, Bool)> {
  covering = sketches.filter(sketch => sketch.from <= base < sketch.from + sketch.length)
  var found = List<(Int, Bool)>()
  for sketch in covering {
    if covering.any(rival => rival.score > sketch.score) { continue }
    var targets = List.filled_by(sketch.length, i => sketch.to + i)
    if sketch.is_flipped { targets.reverse() }
    found.push_unique((targets[base - sketch.from], sketch.is_flipped))
  }

  found.sorted()
}

fn landings_of(fate: Fate) -> List<Landing> {
  match fate {
    :mapped(only) => [only]
    :unaligned => []
    :tied(all) => all
  }
}

test "each base goes where the model says" (sketches: List<Sketch>, first: Small, length: Small) {
  blocks = sketches.map(
    sketch => block(
      "a:{sketch.from}-{sketch.from + sketch.length - 1}",
      "b:{sketch.to}-{sketch.to + sketch.length - 1}",
      sketch.is_flipped,
      sketch.score,
    )
  )

  var base: Int = first
  for part in carry("a:{first}-{first + length - 1}", blocks) {
    for along in 0..part.source.length() {
      destinations = landings_of(part.fate).map(place => {
        span = place.region.span
        (
          if place.is_flipped { span.last() - along } else { span.first() + along },
          place.is_flipped,
        )
      })

      expect destinations.sorted() == model_destinations(sketches, base)
      expect (part.fate is :mapped(_)) == (destinations.size == 1)
      base += 1
    }
  }

  expect base == first + length
}
