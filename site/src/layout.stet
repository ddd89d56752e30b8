// How a photograph is laid out. The screen and a saved file both draw what's worked out here.
import ./draw/furniture { books, slate_y }
import ./draw/ink { Stroke, strokes }
import ./life/years { Age }
import ./photograph { Photograph }
import ./rules/caption { row_name }
import ./rules/sight { Place }
import ./scenery { Scenery }
import ./yearbook { Yearbook }

// A piece of the scenery, or somebody in their `place`. Its `name` is the same at every age.
pub data Layer { key name: Text, place: Place? = none, drawings: List<List<Stroke>> }

// Returns them in the order in which they're painted.
pub fn layers_of(photograph: Photograph) -> List<Layer> {
  Scenery { behind, bench, slate } = take Scenery(photograph)
  var layers: List<Layer> = [Layer { name: "behind", drawings: [behind] }]
  for line in photograph.caption {
    if line.row == 0 { layers.push(Layer { name: "bench", drawings: [bench] }) }
    for place in line.places {
      who = place.figure.who
      drawings: List<List<Stroke>> = [strokes(books(place)), photograph.likenesses[who].strokes]
      layers.push(Layer { name: "person {who}", place, drawings })
    }
  }

  layers.push(Layer { name: "slate", drawings: [slate] })
  layers
}

// A photograph's y runs up, and SVG's runs down.
pub fn Layer.origin(self) -> (Int, Int) {
  if @place is some(place) { (place.seat.x, -place.y()) } else { (0, 0) }
}

pub fn view_box(photograph: Photograph) -> Text {
  frame = photograph.frame
  "{frame.left} {-frame.top} {frame.right - frame.left} {frame.top - frame.bottom}"
}

// A line on the slate, which is written after the last layer has been painted.
pub data Chalk { words: Text, y: F64, size: Int }

pub const chalk_color = "#f4f1e6"

pub fn chalk_on_slate(book: Yearbook, age: Age) -> List<Chalk> {
  [
    Chalk { words: "Age {age}", y: slate_y - 2.0, size: 17 },
    Chalk { words: "{book.year_at(age)}", y: slate_y + 15.0, size: 13 },
  ]
}

pub data CaptionRow { key row: Int, label: Text, entries: List<CaptionEntry> }

// Each name but the last in its row is followed by a `separator`.
pub data CaptionEntry { key who: Int, separator: Text }

// Returns them from the back to the front.
pub fn caption_rows(book: Yearbook, photograph: Photograph) -> List<CaptionRow> {
  separator = book.class.separator()
  photograph.caption.map(line => CaptionRow {
    row: line.row,
    label: "{row_name(line.row, photograph.caption.size)}, from left:",
    entries: List.filled_by(line.places.size, at => CaptionEntry {
      who: line.places[at].figure.who,
      separator: if at + 1 < line.places.size { "{separator}" } else { "" },
    }),
  })
}
