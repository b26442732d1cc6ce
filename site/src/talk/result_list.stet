// The moves that a revealed question lists.
import /share/game { Heap }
import /share/wording
import /src/results { Line }

pub view ResultList(heaps: [Heap], lines: [Line]) {
  <ol class="list results">
    for i, line in lines key i { <li><ResultLine heaps={heaps} line={line}/></li> }
  </ol>
}

view ResultLine(heaps: [Heap], line: Line) {
  <p>
    <strong>{wording.move_by_size(heaps, line.move)}</strong>
    " "
    if line.wins { <strong class="success">"wins"</strong> } else { <strong class="danger">"loses"</strong> }
    ", chosen by {line.chosen}"
  </p>
}
