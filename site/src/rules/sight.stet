// Who hides whom from the camera. Here x runs to the right, and y runs up from the ground.

pub data Box { left: Int, right: Int, bottom: Int, top: Int }

// A strip of somebody's silhouette. It counts as solid all the way down.
pub data Column { left: Int, right: Int, top: Int }

// The limits let most pairs of people be dismissed without a look at their columns.
pub type Outline {
  pub readonly columns: List<Column>,
  left: Int,
  right: Int,
  pub readonly top: Int,
}
  claim every column in @columns {
    @left <= column.left and column.right <= @right and column.top <= @top
  }

pub fn Outline.new(take columns: List<Column>) -> Outline {
  claim result.columns == old columns

  left = columns.map(column => column.left).min() else 0
  right = columns.map(column => column.right).max() else 0
  top = columns.map(column => column.top).max() else 0
  Outline { columns, left, right, top }
}

// A person as the photographer sees them, measured from the middle of their hips.
pub data Figure {
  // Their position on the register.
  who: Int,
  height_mm: Int,
  legs: Int,
  // This holds both eyes and the mouth.
  face: Box,
  // This holds all of them, with their hair, their hat and whatever they're waving.
  outline: Frozen<Outline>,
}

// Row 0 is the front row, which sits on a bench of height `level`. The others stand at that level.
pub data Seat { row: Int, x: Int, level: Int }

pub const book_thickness = 8

pub data Place { figure: Figure, seat: Seat, books: Int = 0 }

pub fn Place.is_seated(self) -> Bool { @seat.row == 0 }

// How high their hips are.
pub fn Place.y(self) -> Int {
  @seat.level + @books * book_thickness + (if @is_seated() { 0 } else { @figure.legs })
}

pub spec fn Place.covers(self, x: Int, y: Int) -> Bool {
  any column in @figure.outline.columns {
    column.left <= x - @seat.x <= column.right and y - @y() <= column.top
  }
}

pub spec fn Place.has_face_at(self, x: Int, y: Int) -> Bool {
  @figure.face.left <= x - @seat.x <= @figure.face.right
    and @figure.face.bottom <= y - @y() <= @figure.face.top
}

pub fn Place.hides(self, behind: Place) -> Bool {
  claim result or every x: Int {
    every y: Int { not (behind.has_face_at(x, y) and @covers(x, y)) }
  }

  across = behind.seat.x - @seat.x
  left = behind.figure.face.left + across
  right = behind.figure.face.right + across
  bottom = behind.figure.face.bottom + behind.y() - @y()
  outline = @figure.outline
  if right < outline.left or outline.right < left or outline.top < bottom { return false }
  outline.columns.any(
    column => column.left <= right and left <= column.right and bottom <= column.top
  )
}

// Places are listed in the order in which they're painted, so only a later one can be in the way.
pub fn is_hidden(places: [Place], at: Int) -> Bool {
  require 0 <= at < places.size

  places[at + 1..].any(front => front.hides(places[at]))
}

pub fn hidden_count(places: [Place]) -> Int {
  positions(places.size).count(at => is_hidden(places, at))
}

pub fn positions(size: Size) -> List<Int> { List.filled_by(size, at => at) }

// No point of anyone's eyes or mouth is covered by somebody who's painted after them.
pub spec fn every_face_shows(places: [Place]) -> Bool {
  every back in 0..places.size {
    every front in back + 1..places.size {
      every x: Int {
        every y: Int {
          not (places[back].has_face_at(x, y) and places[front].covers(x, y))
        }
      }
    }
  }
}
