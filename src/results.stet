// What Reveal shows.
import ../share/game { Heap, Take }
import ../share/position { Move, Position, is_legal }
import ./account
import ./alike { are_alike }
import ./analysis { is_winning_move }
import ./grundy { Values }
import ./state { Question, State }

// `move` stands for all that take its count from a heap of that size, and `chosen` counts them all.
pub data Line { move: Move, wins: Bool, chosen: Int }

pub fn wins(values: Values, faced: Position, move: Move) -> Bool {
  require faced.takes == values.takes and faced.allows(move)
  claim result == is_winning_move(faced.takes, faced.heaps, move)

  values.nim_sum(faced.after(move).heaps) == 0
}

// Each move that was chosen or that wins.
pub fn lines(values: Values, faced: Position, answers: [Move]) -> List<Line> {
  require faced.takes == values.takes
  claim are_right(faced.takes, faced.heaps, answers, result)

  moves = alike.distinct_moves(faced.heaps, faced.legal_moves())
  var found = List<Line>()
  for done, move in moves {
    invariant every line in found { moves[..done].has(line.move) }
    invariant every i, line in found {
      every j in 0..i { not are_alike(faced.heaps, found[j].move, line.move) }
    }

    invariant every other: Move {
      if moves[..done].any(earlier => are_alike(faced.heaps, other, earlier))
          and (answers.has(other) or is_winning_move(faced.takes, faced.heaps, other)) {
        any line in found { are_alike(faced.heaps, other, line.move) }
      }
    }

    line = line_for(values, faced, answers, move)
    if line.wins or line.chosen > 0 { found.push(line) }
  }

  found.sort_by(line => (not line.wins, -line.chosen, faced.heaps[line.move.heap], line.move.count))
  found
}

fn line_for(values: Values, faced: Position, answers: [Move], move: Move) -> Line {
  require faced.takes == values.takes and faced.allows(move)
  claim result.move == move and is_right(faced.takes, faced.heaps, answers, result)

  prove every other: Move {
    if are_alike(faced.heaps, other, move) {
      is_winning_move(faced.takes, faced.heaps, other)
        == is_winning_move(faced.takes, faced.heaps, move)
    }
  } by {
    if are_alike(faced.heaps, other, move) {
      grundy.equal_heaps_are_alike(
        values,
        faced.heaps,
        other.heap,
        move.heap,
        faced.heaps[move.heap] - move.count,
      )
    }
  }

  Line {
    move,
    wins: wins(values, faced, move),
    chosen: answers.count(answer => alike.is_same_move(faced.heaps, answer, move)),
  }
}

pub spec fn are_right(takes: [Take], heaps: [Heap], answers: [Move], listed: [Line]) -> Bool {
  (every line in listed {
    is_right(takes, heaps, answers, line) and (line.wins or line.chosen > 0)
  })
    and (every move: Move {
      if is_legal(takes, heaps, move)
          and (answers.has(move) or is_winning_move(takes, heaps, move)) {
        any line in listed { are_alike(heaps, move, line.move) }
      }
    })
    and every i, line in listed {
      every j in 0..i {
        not are_alike(heaps, listed[j].move, line.move) and comes_first(heaps, listed[j], line)
      }
    }
}

// What a line says of its move is true of every move that it stands for.
spec fn is_right(takes: [Take], heaps: [Heap], answers: [Move], line: Line) -> Bool {
  // A new field won't compile until it's listed here. Students get this, so it can't be a name.
  Line { move, wins: is_called_winning, chosen } = line
  is_legal(takes, heaps, move)
    and chosen == answers.count(answer => are_alike(heaps, answer, move))
    and every other: Move {
      if are_alike(heaps, other, move) { is_called_winning == is_winning_move(takes, heaps, other) }
    }
}

spec fn comes_first(heaps: [Heap], a: Line, b: Line) -> Bool {
  if a.wins != b.wins { return a.wins }
  if a.chosen != b.chosen { return a.chosen > b.chosen }
  (some(size_a), some(size_b)) = (heaps.get(a.move.heap), heaps.get(b.move.heap)) else return false
  if size_a != size_b { size_a < size_b } else { a.move.count < b.move.count }
}

// ## For a round's page
// Only leaders get these, since they say who chose what.

pub data NamedLine { line: Line, names: List<Text> }
pub data PastQuestion { key id: Text, heaps: List<Heap>, lines: List<NamedLine> }

pub fn with_names(db: State, values: Values, id: Str, asked: Question) -> PastQuestion {
  heaps = asked.position.heaps
  named = lines(values, asked.position, asked.answers.values()).map(line => {
    choosers = asked.answers.filter((_, answer) => alike.is_same_move(heaps, answer, line.move))
    NamedLine { line, names: choosers.keys().map(student => account.name_of(db, student)) }
  })

  PastQuestion { id, heaps, lines: named }
}
