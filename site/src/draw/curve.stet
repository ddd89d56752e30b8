// Every shape is a curve through a few points. As in SVG, y runs down the page.
import ../life/blend { mix }

const full_turn = 6.283185307179586

// A curve passes smoothly through a point, unless that's a corner.
pub data Point { x: F64, y: F64, is_corner: Bool = false }

pub fn at(x: F64, y: F64) -> Point { Point { x, y } }

pub fn corner(x: F64, y: F64) -> Point { Point { x, y, is_corner: true } }

pub fn Point.moved(self, right: F64, down: F64) -> Point {
  Point { ..self, x: @x + right, y: @y + down }
}

pub fn Point.toward(self, other: Point, share: F64) -> Point {
  at(mix(@x, other.x, share), mix(@y, other.y, share))
}

pub fn Point.distance_to(self, other: Point) -> F64 {
  ((other.x - @x) * (other.x - @x) + (other.y - @y) * (other.y - @y)).sqrt()
}

pub fn oval(center: Point, across: F64, down: F64, points: Size = 8) -> List<Point> {
  List.filled_by(points, i => {
    angle = full_turn * F64(i) / F64(points)
    center.moved(across * angle.cos(), down * angle.sin())
  })
}

pub fn rectangle(left: F64, top: F64, width: F64, height: F64) -> List<Point> {
  (right, bottom) = (left + width, top + height)
  [corner(left, top), corner(right, top), corner(right, bottom), corner(left, bottom)]
}

// Returns the mirror image, in reverse order so that it carries on from where `points` ends.
pub fn mirrored(points: [Point]) -> List<Point> {
  points.reversed().map(point => Point { ..point, x: -point.x })
}

// Completes a shape from its right half.
pub fn symmetric(half: [Point]) -> List<Point> {
  half + mirrored(half.filter(point => point.x != 0.0))
}

// A cubic Bézier curve.
pub data Segment { start: Point, pull: Point, push: Point, end: Point }

pub fn Segment.point(self, share: F64) -> Point {
  rest = 1.0 - share
  (a, b) = (rest * rest * rest, 3.0 * rest * rest * share)
  (c, d) = (3.0 * rest * share * share, share * share * share)
  at(
    a * @start.x + b * @pull.x + c * @push.x + d * @end.x,
    a * @start.y + b * @pull.y + c * @push.y + d * @end.y,
  )
}

pub fn segments(points: [Point], is_closed: Bool) -> List<Segment> {
  size = points.size
  if size < 2 { return [] }
  List.filled_by(if is_closed { size } else { size - 1 }, i => {
    (start, end) = (points[i], points[(i + 1) % size])
    before = if is_closed or i > 0 { points[(i + size - 1) % size] } else { start }
    after = if is_closed or i + 2 < size { points[(i + 2) % size] } else { end }
    Segment { start, pull: handle(before, start, end), push: handle(after, end, start), end }
  })
}

// A handle runs parallel to the point's two neighbors. Its length goes by its own segment's, so
// that a short segment beside a long one doesn't loop.
fn handle(behind: Point, point: Point, ahead: Point) -> Point {
  if point.is_corner { return point }
  (back, forth) = (behind.distance_to(point), point.distance_to(ahead))
  if forth == 0.0 { return point }
  reach = 0.375 * forth / (back + forth)
  at(point.x + (ahead.x - behind.x) * reach, point.y + (ahead.y - behind.y) * reach)
}

// Returns points along the curve, which are about `gap` apart and include both of its ends.
pub fn traced(points: [Point], gap: F64, is_closed: Bool = false) -> List<Point> {
  var trace = List<Point>()
  trace.extend(points[..min(1, points.size)])
  for segment in segments(points, is_closed) {
    steps = (segment.start.distance_to(segment.end) / gap).round().to_int_clamped(1, 1000)
    for step in 1..=steps { trace.push(segment.point(F64(step) / F64(steps))) }
  }

  trace
}

test "an oval of eight points is round" {
  for point in traced(oval(at(0.0, 0.0), 100.0, 100.0), 5.0, is_closed: true) {
    expect point.distance_to(at(0.0, 0.0)).is_near(100.0, 0.2)
  }
}

test "a half is completed without repeating the points in the middle" {
  half = [at(0.0, 0.0), at(2.0, 1.0), at(3.0, 4.0), at(0.0, 5.0)]
  expect symmetric(half).map(point => point.x) == [0.0, 2.0, 3.0, 0.0, -3.0, -2.0]
}
