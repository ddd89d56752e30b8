// Who hides whom from the camera. Here x runs to the right, and y runs up from the ground.

pub data Box { left: Int, right: Int, bottom: Int, top: Int } where left <= right and bottom <= top

// A strip of somebody's silhouette. It counts as solid all the way down.
pub data Column { left: Int, right: Int, top: Int } where left <= right

// The limits let most pairs of people be dismissed without a look at their columns.
pub type Outline {
  pub readonly columns: List<Column>,
  left: Int,
  right: Int,
  pub readonly top: Int,
}
  claim every column in @columns {
    @left <= column.left and column.right <= @right and column.top <= @top
  }

pub fn Outline.new(take columns: List<Column>) -> Outline {
  claim result.columns == old columns

  left = columns.map(column => column.left).min() else 0
  right = columns.map(column => column.right).max() else 0
  top = columns.map(column => column.top).max() else 0
  Outline { columns, left, right, top }
}

// A person as the photographer sees them, measured from the middle of their hips.
pub data Figure {
  // Their position on the register.
  who: Int,
  height_mm: Int,
  legs: Int,
  // This holds both eyes and the mouth.
  face: Box,
  // This holds all of them, with their hair, their hat and whatever they're waving.
  outline: Frozen<Outline>,
}

// Row 0 is the front row, which sits on a bench of height `level`. The others stand at that level.
pub data Seat { row: Int, x: Int, level: Int }

pub const book_thickness = 8

pub data Place { figure: Figure, seat: Seat, books: Int = 0 }

pub fn Place.is_seated(self) -> Bool { @seat.row == 0 }

// How high their hips are.
pub fn Place.y(self) -> Int {
  claim result == @hips()

  @seat.level + @books * book_thickness + (if @is_seated() { 0 } else { @figure.legs })
}

pub fn Place.hides(self, behind: Place) -> Bool {
  claim result == @covers_face_of(behind)

  across = behind.seat.x - @seat.x
  left = behind.figure.face.left + across
  right = behind.figure.face.right + across
  bottom = behind.figure.face.bottom + behind.y() - @y()
  outline = @figure.outline
  if right < outline.left or outline.right < left or outline.top < bottom { return false }
  prove every column in outline.columns {
    spot = Spot { x: @seat.x + max(left, column.left), y: @hips() + bottom }
    if column.left <= right and left <= column.right and bottom <= column.top {
      behind.has_face_at(spot) and @covers(spot)
    }
  }

  outline.columns.any(
    column => column.left <= right and left <= column.right and bottom <= column.top
  )
}

// Places are listed in the order in which they're painted, so only a later one can be in the way.
pub fn is_hidden(places: [Place], at: Int) -> Bool {
  require 0 <= at < places.size
  claim result == is_covered(places[at], places[at + 1..])

  places[at + 1..].any(front => front.hides(places[at]))
}

pub fn hidden_count(places: [Place]) -> Int {
  claim result == covered_count(places)

  positions(places.size).count(at => is_hidden(places, at))
}

pub fn positions(size: Size) -> List<Int> {
  claim result == range_list(0, size)

  List.filled_by(size, at => at)
}

// What follows says what it is to be hidden, a point at a time. It shares no code with what's
// above.

pub spec data Spot { x: Int, y: Int }

// Those who sit have their hips on the bench, and the others have their feet on the step.
pub spec fn Place.hips(self) -> Int {
  underneath = @seat.level + book_thickness * @books
  if @seat.row == 0 { underneath } else { underneath + @figure.legs }
}

pub spec fn Place.covers(self, spot: Spot) -> Bool {
  any column in @figure.outline.columns {
    column.left <= spot.x - @seat.x <= column.right and spot.y - @hips() <= column.top
  }
}

pub spec fn Place.has_face_at(self, spot: Spot) -> Bool {
  @figure.face.left <= spot.x - @seat.x <= @figure.face.right
    and @figure.face.bottom <= spot.y - @hips() <= @figure.face.top
}

pub spec fn Place.covers_face_of(self, behind: Place) -> Bool {
  opaque

  any spot: Spot { behind.has_face_at(spot) and @covers(spot) }
}

pub spec fn is_covered(place: Place, in_front: [Place]) -> Bool {
  any front in in_front { front.covers_face_of(place) }
}

pub spec fn covered_count(places: [Place]) -> Int {
  range_list(0, places.size).count(at => is_covered(places[at], places[at + 1..]))
}

// No point of anyone's eyes or mouth is covered by somebody who's painted after them.
pub spec fn every_face_shows(places: [Place]) -> Bool {
  every back in 0..places.size {
    every front in back + 1..places.size { not places[front].covers_face_of(places[back]) }
  }
}
