// Measures a drawing for the photographer, so that the seating goes by what's really drawn.
// Measurements are whole numbers, rounded outward, and their y runs up.
import ../rules/sight { Box, Column }
import ./curve { Point, traced }
import ./ink { Mark }

const column_width = 4

// Between the points that are traced, a curve strays from them by less than this.
const slack = 1.6

// Calls `visit` with small boxes which together hold the mark's edge.
fn each_box(mark: Mark, visit: fn(Box)) {
  margin = mark.width / 2.0 + slack
  for point in traced(mark.points, 2.0, is_closed: mark.is_closed) {
    visit(Box {
      left: whole((point.x - margin).floor()),
      right: whole((point.x + margin).ceil()),
      bottom: whole((-point.y - margin).floor()),
      top: whole((-point.y + margin).ceil()),
    })
  }
}

fn whole(number: F64) -> Int { number.to_int() else panic("a drawing's points are finite") }

pub fn box_round(marks: [Mark]) -> Box {
  var all: Box? = none
  for mark in marks { each_box(mark, box => all = joined(all else box, box)) }

  all else panic("there's something to measure")
}

fn joined(a: Box, b: Box) -> Box {
  Box {
    left: min(a.left, b.left),
    right: max(a.right, b.right),
    bottom: min(a.bottom, b.bottom),
    top: max(a.top, b.top),
  }
}

// Returns the highest ink in each narrow strip.
pub fn outline_of(marks: [Mark]) -> List<Column> {
  var tops = Map<Int, Int>()
  for mark in marks {
    each_box(mark, box => {
      for strip in box.left.floor_div(column_width)..=box.right.floor_div(column_width) {
        edit top = tops.get_or_insert(strip, box.top)
        top = max(top, box.top)
      }
    })
  }

  tops.map((strip, top) => Column {
    left: strip * column_width,
    right: (strip + 1) * column_width,
    top,
  })
}
