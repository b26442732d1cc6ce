// A take-away game, as a leader defines it.
import json { Json }
import ./position { Position }

pub const max_heaps = 5
pub const max_counters = 20

// The number of counters in a heap.
pub type Heap = Int where 0 <= it <= max_counters, "A heap has 1 to 20 counters."

// A number of counters that a move may take.
pub type Take = Int where 1 <= it <= max_counters, "A move takes 1 to 20 counters."

pub const any_number: List<Take> = List.filled_by(max_counters, index => Take(index + 1))

// A form shows the message that follows each `where`.
pub type GameName = Text
  where not it.is_blank() and it.char_count() <= 60, "Enter a name of up to 60 characters."

pub type GameNote = Text where it.char_count() <= 200, "Keep the note to 200 characters."

pub type StartingHeaps = List<Heap>
  where 1 <= it.size <= max_heaps and not it.has(0), "Start with 1 to 5 heaps, none of them empty."

pub type Takes = List<Take>
  where 1 <= it.size <= max_counters, "Choose how many counters a move may take."

pub data Game { name: GameName, note: GameNote = "", heaps: StartingHeaps, takes: Takes }
  where heaps.any(size => takes.any(count => count <= size)),
    "Nobody could make a first move. Make a heap bigger, or allow a smaller move."

// Every member may see all of a game, and a leader may set all of it.
pub Game is Json

pub fn Game.start(self) -> Position { Position { heaps: @heaps, takes: @takes } }
