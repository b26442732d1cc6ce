// The slow model of who wins. It knows nothing of Grundy values, which it's there to check.
import /share/position { Position }

// Searches the whole game tree.
pub fn can_force_a_win(current: Position) -> Bool {
  current.legal_moves().any(move => not can_force_a_win(current.after(move)))
}

// The search takes exponential time, so it's given small heaps.
pub type SmallHeap = Int where 0 <= it <= 4
pub type SmallTake = Int where 1 <= it <= 4
