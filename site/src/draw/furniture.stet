// What the class sits and stands on.
import ../rules/caption { Line }
import ../rules/sight { Place, book_thickness }
import ./curve { at, oval, rectangle }
import ./ink { Mark, line, patch, shape }
import ./paint { along, black, rgb }

const wood = rgb(0x9a6c43)

// Returns the step that a row stands on, or the front row's bench.
pub fn bench(row: Line) -> List<Mark> {
  [first, ..] = row.places else return []
  last = row.places[row.places.size - 1]
  (left, width) = (F64(first.seat.x - 56), F64(last.seat.x - first.seat.x + 112))
  top = F64(-first.seat.level) + (if first.is_seated() { 4.0 } else { 0.0 })
  floor = max(top + 12.0, if first.is_seated() { -2.0 } else { -24.0 })
  [
    patch(oval(at(left + width / 2.0, floor + 2.0), width * 0.55, 16.0), black, opacity: 0.16),
    shape(rectangle(left + 8.0, top, width - 16.0, floor - top), wood.darker(0.45)),
    shape(rectangle(left + 8.0, top, 11.0, floor - top + 2.0), wood.darker(0.15)),
    shape(rectangle(left + width - 19.0, top, 11.0, floor - top + 2.0), wood.darker(0.15)),
    shape(rectangle(left, top - 2.0, width, 12.0), wood),
  ]
}

// Returns the pile that somebody has been put on, measured from their hips.
pub fn books(place: Place) -> List<Mark> {
  thickness = F64(book_thickness)
  top = if place.is_seated() { 2.0 } else { F64(place.figure.legs) }
  List.filled_by(Size(place.books), i => {
    cover = along([0x9c3a32, 0x3d6b5a, 0xc9a04a, 0x39457f], F64(i % 4) / 3.0)
    shape(rectangle(-34.0 + 4.0 * F64(i % 2), top + thickness * F64(i), 64.0, thickness), cover)
  })
}

// The slate stands on the grass in front of everybody, with its middle at this height.
pub const slate_y = 8.0

pub fn slate() -> List<Mark> {
  [
    shape(rectangle(-52.0, slate_y - 27.0, 104.0, 54.0), wood),
    patch(rectangle(-47.0, slate_y - 22.0, 94.0, 44.0), rgb(0x2c3532)),
  ]
}

// A locked pupil wears this badge just below the face, where it can't cover anyone's.
pub fn padlock(place: Place) -> List<Mark> {
  y = F64(24 - place.figure.face.bottom)
  shackle = [at(-2.8, y - 1.0), at(-2.0, y - 5.0), at(2.0, y - 5.0), at(2.8, y - 1.0)]
  [
    shape(oval(at(0.0, y), 9.0, 9.0), rgb(0xf3d488)),
    line(shackle, black, 1.4),
    patch(rectangle(-4.4, y - 1.4, 8.8, 6.6), black),
  ]
}
