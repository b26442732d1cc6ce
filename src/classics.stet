// Well-known games for a new circle to start with, from the easiest to the hardest.
import ../share/game { Game, any_number }

pub fn classics() -> List<Game> {
  [
    Game {
      name: "Last Counter",
      note: "A warm-up with a single heap. Try working backward from the end.",
      heaps: [13],
      takes: [1, 2, 3],
    },
    Game {
      name: "Twin Towers",
      note: "Two heaps, and small steps. Does it matter who goes first?",
      heaps: [7, 8],
      takes: [1, 2],
    },
    Game {
      name: "Nim",
      note: "The classic, which Charles Bouton solved in 1901.",
      heaps: [3, 4, 5],
      takes: any_number,
    },
    Game {
      name: "No Twos",
      note: "One missing number changes everything.",
      heaps: [5, 8, 10],
      takes: [1, 3, 4],
    },
    Game {
      name: "Prime Cuts",
      note: "A lone counter is stuck, so this can end with some still on the table.",
      heaps: [6, 9, 11, 13],
      takes: [2, 3, 5, 7],
    },
    Game {
      name: "Subtract a Square",
      note: "Nobody knows a simple pattern for this one.",
      heaps: [11, 14, 18],
      takes: [1, 4, 9, 16],
    },
  ]
}
