// The moves that a revealed question lists.
import locale
import /share/game { Heap }
import /share/wording
import /src/results { Line, PastQuestion }
import ../board { Thumbnail }

pub view ResultList(heaps: [Heap], lines: [Line]) {
  <ol class="list results">
    for i, line in lines key i { <li><ResultLine heaps={heaps} line={line}/></li> }
  </ol>
}

// The names start out folded, since the round's page may be on a projector.
pub view PastQuestionCard(past: PastQuestion) {
  <li class="card">
    <Thumbnail heaps={past.heaps}/>
    <div>
      <h3>{wording.position(past.heaps)}</h3>
      <ol class="list results">
        for i, named in past.lines key i {
          <li>
            <ResultLine heaps={past.heaps} line={named.line}/>
            if not named.names.is_empty() {
              <details>
                <summary aria-label="Who chose {wording.move_by_size(past.heaps, named.line.move)}">
                  "Who chose it"
                </summary>
                <p>{in_order(named.names)}</p>
              </details>
            }
          </li>
        }
      </ol>
    </div>
  </li>
}

fn in_order(take names: List<Text>) -> Text {
  locale.sort_by(edit names, name => name)
  wording.series(names, "and")
}

view ResultLine(heaps: [Heap], line: Line) {
  <p>
    <strong>{wording.move_by_size(heaps, line.move)}</strong>
    " "
    if line.wins {
      <strong class="success">"wins"</strong>
    } else {
      <strong class="danger">"loses"</strong>
    }
    ", chosen by {line.chosen}"
  </p>
}
