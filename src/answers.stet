// A feature or a block can belong in the answers to several questions, so one answer can show that
// another is incomplete.
import tasks
import ./genome { Region }
import ./search

// How many calls a server is sent at once.
const max_calls = 4

// What a server sent for each of some regions.
pub type Answers<T> { pub readonly regions: List<Region>, pub readonly items: List<List<T>> }
  claim search.are_apart(@regions, 0) and @items.size == @regions.size

pub fn ask_about<T: Owned, E>(
  take regions: List<Region>,
  ask: concurrent fn(Region) -> List<T> fails E,
) -> Answers<T> {
  proved require search.are_apart(regions, 0)

  Answers { items: tasks.map(regions, max_tasks: max_calls, region => ask(region)), regions }
}

// The item is in the answer for each region that its place overlaps.
pub spec fn Answers.has_everywhere<T: Equal>(self, item: T, place: Region) -> Bool {
  every at, region in @regions {
    if region.overlaps(place) { @items[at].has(item) }
  }
}

// The item overlaps the region, and wasn't in the answer for it.
pub data Omission<T> { item: T, region: Region }

// Looks for one of the `known` items that should have been in an answer, and wasn't.
pub fn Answers.find_omission<T: Key + Copy>(
  self,
  known: [List<T>],
  place: fn(T) -> Region,
) -> Omission<T>? {
  // Every omission is noticed, and nothing else is called one.
  claim if result is none {
    every items in known {
      every item in items { @has_everywhere(item, place(item)) }
    }
  }

  claim if result is some(omission) {
    (any items in known { items.has(omission.item) })
      and not @has_everywhere(omission.item, place(omission.item))
  }

  sent = @items.map(items => Set.of(items))
  var checked = Set<T>()
  for items in known {
    invariant every done in checked { @has_everywhere(done, place(done)) }

    for j, item in items {
      invariant every done in checked { @has_everywhere(done, place(done)) }
      invariant every done in items[..j] { @has_everywhere(done, place(done)) }

      (first, end) = search.overlapping(@regions, place(item))

      // An item that spans many regions is known once for each, and only needs checking once.
      if end - first > 1 and not checked.add(item) { continue }
      for at in first..end {
        if not sent[at].has(item) { return Omission { item, region: @regions[at] } }
      }
    }
  }

  none
}
