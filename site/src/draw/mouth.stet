import ../life/blend { mix }
import ../life/pose { Pose }
import ./curve { Point, at, corner, oval }
import ./head { Head }
import ./ink { Mark, line, moved, on_both_sides, on_side, patch, shape }
import ./paint { Paint, rgb, white }

const inside = rgb(0x4a1c22)

// A mouth's origin is in the middle of the line between the lips.
data Lips { color: Paint, reach: F64, fullness: F64 }

fn Lips.new(head: Head) -> Lips {
  looks = head.looks
  lipstick = if looks.genes.is_girl and looks.age >= 20 {
    0.3 * looks.genes.mischief + 0.1
  } else {
    0.0
  }

  Lips {
    color: head.skin.toward(rgb(0xb5343f), 0.36 - 0.1 * head.manliness + lipstick).darker(0.06),
    reach: head.mouth_width,
    fullness: mix(1.9, 4.0, looks.genes.mouth.fullness) * mix(0.85, 1.05, looks.maturity)
      * mix(1.0, 0.62, looks.oldness),
  }
}

pub fn mouth(head: Head, pose: Pose) -> List<Mark> {
  lips = Lips(head)
  marks = match (pose.prank, pose.mood) {
    (some(:tongue), _) => lips.closed(1.0, 1.6) + tongue()
    (some(:whistle), _) => lips.pursed()
    (_, :grin) => lips.grinning() + missing_tooth(head) + dimples(head)
    (_, :smile) => lips.closed(2.8, 2.8) + dimples(head)
    (_, :smirk) => lips.closed(0.0, 3.4)
    (_, :solemn) => lips.closed(0.5, 0.5)
    (_, :sulk) => lips.closed(-1.8, -1.2)
  }

  moved(on_side(pose.side, marks), 0.0, head.mouth_y)
}

// `left` and `right` are how far each corner is lifted.
fn Lips.closed(self, left: F64, right: F64) -> List<Mark> {
  (start, end) = (corner(-@reach, -left), corner(@reach, -right))
  (near_start, near_end) = (at(-@reach * 0.45, -left * 0.2), at(@reach * 0.45, -right * 0.2))
  top = -@fullness * 0.7
  upper = [near_start.moved(1.0, top), at(0.0, top + 0.5), near_end.moved(-1.0, top)]
  lower = [near_end.moved(0.0, @fullness), near_start.moved(0.0, @fullness)]
  [
    patch([start] + upper + [end] + lower, @color),
    line([start, near_start, at(0.0, 0.2), near_end, end], inside, 1.0),
  ]
}

fn Lips.grinning(self) -> List<Mark> {
  x = @reach + 0.8
  top = [corner(-x, -3.0), at(-x * 0.45, -1.7), at(x * 0.45, -1.7), corner(x, -3.0)]
  opening = top[..] + [at(x * 0.55, 3.2), at(0.0, 4.8), at(-x * 0.55, 3.2)]
  [
    Mark { ..patch(opening, @color), stroke: @color, width: @fullness },
    patch(opening, inside),
    patch(
      top.map(it => Point { ..it, x: it.x * 0.92, y: it.y + 0.4 })
        + [at(x * 0.55, 1.4), at(-x * 0.55, 1.4)],
      white,
    ),
  ]
}

fn Lips.pursed(self) -> List<Mark> {
  [patch(oval(at(2.5, 0.6), 4.2, 4.0), @color), patch(oval(at(2.5, 0.6), 1.8, 1.9), inside)]
}

fn tongue() -> List<Mark> {
  [
    shape(
      [corner(-3.4, 0.0), at(-3.4, 5.0), at(1.0, 8.6), at(5.0, 4.8), corner(4.8, -0.2)],
      rgb(0xe8737f),
    ),
    line([at(0.7, 0.6), at(0.9, 4.6)], rgb(0xb04552), 0.7),
  ]
}

// A milk tooth leaves a hole at seven. A gap between the front teeth is for life.
fn missing_tooth(head: Head) -> List<Mark> {
  genes = head.looks.genes
  if head.looks.age <= 8 and genes.chin > 0.4 {
    return [patch(curve.rectangle(0.3, -1.4, 3.0, 3.6), inside)]
  }

  if genes.mouth.has_gap { [line([at(0.0, -1.2), at(0.0, 2.0)], inside, 0.8)] } else { [] }
}

fn dimples(head: Head) -> List<Mark> {
  if not head.looks.genes.mouth.has_dimples { return [] }
  x = head.mouth_width + 3.0
  on_both_sides([
    line([at(x - 0.6, -5.0), at(x + 0.5, -3.0), at(x, -1.0)], head.crease(), 0.8, opacity: 0.6),
  ])
}
