// A feature or a block can belong in the answers to several questions, so one answer can show that
// another is incomplete.
import tasks
import ./genome { Region }
import ./search

// How many calls a server is sent at once.
const max_calls = 4

// What a server sent for each of some regions.
pub type Answers<T> { pub readonly regions: List<Region>, pub readonly items: List<List<T>> }

// The regions must be in order and apart.
pub fn ask_about<T: Owned, E>(
  take regions: List<Region>,
  ask: concurrent fn(Region) -> List<T> fails E,
) -> Answers<T> {
  Answers { items: tasks.map(regions, max_tasks: max_calls, region => ask(region)), regions }
}

// The item overlaps the region, and wasn't in the answer for it.
pub data Omission<T> { item: T, region: Region }

// Looks for one of the `known` items that should have been in an answer, and wasn't.
pub fn Answers.find_omission<T: Key + Copy>(
  self,
  known: [List<T>],
  place: fn(T) -> Region,
) -> Omission<T>? {
  sent = @items.map(items => Set.of(items))
  for items in known {
    for item in items {
      (first, end) = search.overlapping(@regions, place(item))
      for at in first..end {
        if not sent[at].has(item) { return Omission { item, region: @regions[at] } }
      }
    }
  }

  none
}
