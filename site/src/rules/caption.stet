// The names under a photograph.
import ./seats { are_in_order }
import ./sight { Place }

pub data Line { key row: Int, places: List<Place> }

// Returns a line for each row, from the back to the front.
pub fn lines_of(places: [Place]) -> List<Line> {
  proved require are_in_order(places.map(place => place.seat))
  claim result.flat_map(line => line.places) == places
  claim every line in result { line.is_true() }
  claim every at in 1..result.size { result[at - 1].row > result[at].row }

  var lines = List<Line>()
  for done, place in places {
    invariant lines.flat_map(line => line.places) == places[..done]
    invariant every line in lines { line.is_true() }
    invariant if done == 0 {
      lines.is_empty()
    } else {
      lines.last()?.places.last() == places[done - 1]
    }

    if lines.is_empty() or lines[lines.size - 1].row != place.seat.row {
      lines.push(Line { row: place.seat.row, places: [place] })
    } else {
      lines[lines.size - 1].places.push(place)
    }
  }

  lines
}

// Everyone on the line is in its row, and each is to the right of the one named before.
pub spec fn Line.is_true(self) -> Bool {
  not @places.is_empty()
    and (every place in @places { place.seat.row == @row })
    and (every at in 1..@places.size { @places[at - 1].seat.x < @places[at].seat.x })
}

pub fn row_name(row: Int, rows: Int) -> Str {
  if row == 0 { return "Front row" }
  if row == rows - 1 { return "Back row" }
  if rows == 3 { return "Middle row" }
  if row == 1 { "Second row" } else { "Third row" }
}

expect [0, 1, 2].map(row => Text(row_name(row, 3))) == ["Front row", "Middle row", "Back row"]
expect [1, 2, 3].map(row => Text(row_name(row, 4))) == ["Second row", "Third row", "Back row"]
