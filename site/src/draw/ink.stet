// A drawing is a list of marks. It's plain data, so it can be measured before it's shown.
import colors { Color }
import ./paint { Paint }
import ./curve { Point, oval, segments }

pub data Mark {
  points: List<Point>,
  is_closed: Bool,
  fill: Paint? = none,
  stroke: Paint? = none,
  width: F64 = 0.0,
  opacity: F64 = 1.0,
}

pub fn patch(take points: List<Point>, color: Paint, opacity: F64 = 1.0) -> Mark {
  Mark { points, is_closed: true, fill: color, opacity }
}

// A patch with a darker edge.
pub fn shape(take points: List<Point>, color: Paint) -> Mark {
  Mark { points, is_closed: true, fill: color, stroke: color.darker(0.42), width: 0.9 }
}

pub fn line(take points: List<Point>, color: Paint, width: F64, opacity: F64 = 1.0) -> Mark {
  Mark { points, is_closed: false, stroke: color, width, opacity }
}

pub fn dot(center: Point, radius: F64, color: Paint, opacity: F64 = 1.0) -> Mark {
  patch(oval(center, radius, radius, points: if radius < 2.0 { 5 } else { 8 }), color, opacity)
}

// A thick line with a darker edge, such as an arm or a finger.
pub fn limb(points: [Point], color: Paint, width: F64) -> List<Mark> {
  [line(points, color.darker(0.42), width + 1.8), line(points, color, width)]
}

fn remapped(take marks: List<Mark>, move: fn(Point) -> Point) -> List<Mark> {
  for edit mark in marks {
    for edit point in mark.points { point = move(point) }
  }

  marks
}

pub fn moved(take marks: List<Mark>, right: F64, down: F64) -> List<Mark> {
  remapped(marks, point => point.moved(right, down))
}

// Things are drawn as if on the right. A `side` of -1 puts them on the left.
pub fn on_side(side: F64, take marks: List<Mark>) -> List<Mark> {
  remapped(marks, point => Point { ..point, x: point.x * side })
}

pub fn on_both_sides(marks: [Mark]) -> List<Mark> { marks + on_side(-1.0, marks) }

// Turns the marks clockwise about the origin.
pub fn turned(take marks: List<Mark>, degrees: F64) -> List<Mark> {
  (sin, cos) = (degrees.to_radians().sin(), degrees.to_radians().cos())
  remapped(marks, it => Point { ..it, x: it.x * cos - it.y * sin, y: it.x * sin + it.y * cos })
}

const clear = colors.rgb(0, 0, 0).with_alpha(0)

// A mark as the attributes of an SVG path. Its lengths are in tenths, since whole numbers are much
// quicker to print.
pub data Stroke { path: Text, fill: Color, stroke: Color, width: Int, opacity: F64 }

pub fn strokes(marks: [Mark]) -> List<Stroke> {
  marks.filter(mark => mark.opacity > 0.01).map(mark => Stroke {
    path: path_of(mark),
    fill: mark.fill?.color() else clear,
    stroke: mark.stroke?.color() else clear,
    width: tenths(mark.width),
    opacity: (mark.opacity * 100.0).round() / 100.0,
  })
}

fn path_of(mark: Mark) -> Text {
  first = mark.points.first() else return ""
  var path = "M{pair(first)}"
  for segment in segments(mark.points, mark.is_closed) {
    if segment.start.is_corner and segment.end.is_corner {
      path.add("L{pair(segment.end)}")
    } else {
      path.add("C{pair(segment.pull)} {pair(segment.push)} {pair(segment.end)}")
    }
  }

  if mark.is_closed { path.add("Z") }
  path
}

fn pair(point: Point) -> Text { "{tenths(point.x)} {tenths(point.y)}" }

fn tenths(number: F64) -> Int { (number * 10.0).round().to_int_clamped() }

test "a mark becomes an SVG path" {
  marks = [patch(curve.rectangle(1.0, 2.0, 3.0, 4.25), paint.rgb(0x102030))]
  [stroke] = strokes(moved(marks, 10.0, 0.0)) else panic("there's one mark")
  expect stroke.path == "M110 20L140 20L140 63L110 63L110 20Z"
  expect stroke.fill == colors.rgb(16, 32, 48) and stroke.stroke.alpha() == 0
}
