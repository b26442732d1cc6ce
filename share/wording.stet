// Words that both the page and the server's refusals use.
import ./game { Game, Heap, Take, any_number, max_counters }
import ./position { Move }

pub const no_peeking = "Analysis is hidden while you're playing. Finish your match first."

// Joins items as a sentence would, with `conjunction` before the last.
pub fn series(items: [Text], conjunction: Str) -> Text {
  if items.size < 2 { return items.join("") }
  "{items[..items.size - 1].join(", ")} {conjunction} {items[items.size - 1]}"
}

pub fn heap_name(index: Int) -> Str { ["A", "B", "C", "D", "E"][index] }

pub fn move(made: Move) -> Text { "{made.count} from heap {heap_name(made.heap)}" }

// Names a heap by its size, and says "a" if there are others like it.
pub fn move_by_size(heaps: [Heap], made: Move) -> Text {
  size = heaps[made.heap]
  article = if heaps.count(other => other == size) == 1 {
    "the"
  } else if size is 8 | 11 | 18 {
    "an"
  } else {
    "a"
  }

  "{made.count} from {article} {size}"
}

pub fn position(heaps: [Heap]) -> Text { "({heaps.map(size => "{size}").join(", ")})" }

// Says how many counters a move may take, whatever order `takes` is in.
pub fn amounts(takes: [Take]) -> Text {
  allowed = any_number.filter(count => takes.has(count))
  if allowed.size == max_counters { return "any number" }
  if allowed.size > 3 and allowed[allowed.size - 1] - allowed[0] == allowed.size - 1 {
    return "{allowed[0]} to {allowed[allowed.size - 1]}"
  }

  series(allowed.map(count => "{count}"), "or")
}

pub fn setup(played: Game) -> Text {
  sizes = series(played.heaps.map(size => "{size}"), "and")
  "{if played.heaps.size == 1 { "One heap" } else { "Heaps" }} of {sizes}. Take {amounts(played.takes)}."
}

expect move_by_size([1, 2, 2], Move { heap: 0, count: 1 }) == "1 from the 1"
expect move_by_size([1, 2, 2], Move { heap: 2, count: 1 }) == "1 from a 2"
expect move_by_size([8, 8], Move { heap: 0, count: 3 }) == "3 from an 8"
expect amounts([2]) == "2"
expect amounts([4, 1, 3, 1]) == "1, 3 or 4"
expect amounts([2, 3, 4, 5]) == "2 to 5"
expect amounts([1, 2, 3, 5]) == "1, 2, 3 or 5"
