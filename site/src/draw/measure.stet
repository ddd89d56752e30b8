// Measures a drawing for the photographer, so that the seating goes by what's really drawn.
// Measurements are whole numbers, rounded outward, and their y runs up.
import ../rules/sight { Box, Column, Outline }
import ./curve { traced }
import ./ink { Mark }

const column_width = 4

// A curve is followed in short steps, and bulges out from each by less than `slack`.
const step = 6.0
const slack = 1.0

// Calls `visit` with small boxes which together hold the mark's edge.
fn each_box(mark: Mark, visit: fn(Box)) {
  margin = mark.width / 2.0 + slack
  points = traced(mark.points, step, is_closed: mark.is_closed)
  for i in 1..points.size {
    (from, to) = (points[i - 1], points[i])
    visit(Box {
      left: whole((min(from.x, to.x) - margin).floor()),
      right: whole((max(from.x, to.x) + margin).ceil()),
      bottom: whole((-max(from.y, to.y) - margin).floor()),
      top: whole((-min(from.y, to.y) + margin).ceil()),
    })
  }
}

fn whole(number: F64) -> Int { number.to_int() else panic("a drawing's points are finite") }

pub fn box_round(marks: [Mark]) -> Box {
  var all: Box? = none
  for mark in marks { each_box(mark, box => all = joined(all else box, box)) }

  all else panic("there's something to measure")
}

fn joined(a: Box, b: Box) -> Box {
  Box {
    left: min(a.left, b.left),
    right: max(a.right, b.right),
    bottom: min(a.bottom, b.bottom),
    top: max(a.top, b.top),
  }
}

// Returns the highest ink in each narrow strip.
pub fn outline_of(marks: [Mark]) -> Outline {
  var tops = Map<Int, Int>()
  for mark in marks {
    each_box(mark, box => {
      for strip in box.left.floor_div(column_width)..=box.right.floor_div(column_width) {
        edit top = tops.get_or_insert(strip, box.top)
        top = max(top, box.top)
      }
    })
  }

  Outline(tops.map((strip, top) => Column {
    left: strip * column_width,
    right: (strip + 1) * column_width,
    top,
  }))
}
