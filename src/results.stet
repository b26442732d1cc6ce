// What Reveal shows.
import ../share/game { Heap }
import ../share/position { Move, Position }
import ./account
import ./alike
import ./grundy { Values }
import ./state { Question, State }

// `move` stands for all that take its count from a heap of that size, and `chosen` counts them all.
pub data Line { move: Move, wins: Bool, chosen: Int }

pub fn wins(values: Values, faced: Position, move: Move) -> Bool {
  require faced.takes == values.takes and faced.allows(move)

  values.nim_sum(faced.after(move).heaps) == 0
}

// Each move that was chosen or that wins.
pub fn lines(values: Values, faced: Position, answers: [Move]) -> List<Line> {
  require faced.takes == values.takes

  var found = faced.legal_moves()
    .filter(move => alike.is_first_of_its_kind(faced.heaps, move))
    .map(move => Line {
      move,
      wins: wins(values, faced, move),
      chosen: answers.count(answer => alike.is_same_move(faced.heaps, answer, move)),
    })
    .filter(line => line.wins or line.chosen > 0)
  found.sort_by(line => (not line.wins, -line.chosen, faced.heaps[line.move.heap], line.move.count))
  found
}

// ## For a round's page
// Only leaders get these, since they say who chose what.

pub data NamedLine { line: Line, names: List<Text> }
pub data PastQuestion { key id: Text, heaps: List<Heap>, lines: List<NamedLine> }

pub fn with_names(db: State, values: Values, id: Str, asked: Question) -> PastQuestion {
  heaps = asked.position.heaps
  named = lines(values, asked.position, asked.answers.values()).map(line => {
    choosers = asked.answers.filter((_, answer) => alike.is_same_move(heaps, answer, line.move))
    NamedLine { line, names: choosers.keys().map(student => account.name_of(db, student)) }
  })

  PastQuestion { id, heaps, lines: named }
}
