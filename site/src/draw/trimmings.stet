// Plaits, buns, ribbons and whiskers.
import random
import ../life/blend { mix }
import ../life/style { Whiskers }
import ./curve { Point, at, corner, mirrored, oval, symmetric, traced }
import ./hair { Hair }
import ./head { Head }
import ./ink { Mark, dot, line, moved, on_both_sides, on_side, patch, shape, turned }
import ./paint { Paint }

pub const bristles_a_side = 100

// Whatever is tied up, which is drawn over the shoulders and under the head.
pub fn tied_hair(hair: Hair, ribbon: Paint) -> List<Mark> {
  x = hair.head.width
  match hair.cut.dressing {
    :loose | :quiff => []
    :bun => [puff(hair, at(0.0, -47.0), 11.5 + 3.0 * hair.curl)]
    :plaits => on_both_sides(plait(hair, ribbon))
    :bunches if hair.curl > 0.7 => on_both_sides([puff(hair, at(x - 2.0, -36.0), 13.0)])
    :bunches => on_both_sides(tail(hair, ribbon, 22.0))
    :ponytail => on_side(hair.head.looks.genes.side, tail(hair, ribbon, 36.0))
  }
}

fn puff(hair: Hair, center: Point, radius: F64) -> Mark {
  ring = oval(center, radius, radius)

  // The ring starts and ends at the bottom, where the head covers the join.
  shape(hair.ruffled(ring[2..] + ring[..2]), hair.color.darker(0.08))
}

fn plait(hair: Hair, ribbon: Paint) -> List<Mark> {
  x = hair.head.width
  links = List.filled_by(6, i => {
    center = at(x - 1.0 - 0.6 * F64(i) + 1.4 * F64(i % 2), 12.0 + 6.6 * F64(i))
    shape(oval(center, 5.2 - 0.25 * F64(i), 5.0), hair.color)
  })

  tuft = shape([corner(x - 3.0, 49.0), corner(x + 1.5, 61.0), corner(x - 8.0, 61.0)], hair.color)
  [tuft] + links.reversed() + moved(bow(ribbon), x - 3.0, 50.0)
}

fn tail(hair: Hair, ribbon: Paint, length: F64) -> List<Mark> {
  x = hair.head.width
  edge = [corner(x - 4.0, -26.0), at(x + 9.0, -25.0), at(x + 15.0, -6.0), corner(x + 8.0, length)]
  [
    shape(hair.ruffled(edge) + [at(x + 1.0, 4.0)], hair.color.darker(0.08)),
    dot(at(x + 2.0, -23.0), 4.2, ribbon),
  ]
}

pub fn bow(color: Paint) -> List<Mark> {
  loop_of_ribbon = shape([corner(0.0, 0.0), at(6.5, -4.0), at(6.5, 4.0)], color)
  on_both_sides([loop_of_ribbon]) + [dot(at(0.0, 0.0), 1.8, color.darker(0.2))]
}

pub fn hair_bow(hair: Hair, ribbon: Paint) -> List<Mark> {
  on_side(
    hair.head.looks.genes.side,
    moved(turned(bow(ribbon), 38.0), hair.head.width * 0.7, -34.0),
  )
}

// The mouth is drawn afterward, so no beard can cover it.
pub fn whiskers(hair: Hair, kind: Whiskers) -> List<Mark> {
  head = hair.head
  (x, y) = (head.mouth_width, head.mouth_y)
  goatee = [corner(x + 2.5, y - 2.0), at(x + 1.5, head.chin - 3.0), at(0.0, head.chin + 4.0)]
  match kind {
    :shaved => []
    :stubble => stubble(hair)
    :mustache => [mustache(hair)]
    :goatee => [
      shape(symmetric(goatee) + [at(-x * 0.6, y + 5.0), at(x * 0.6, y + 5.0)], hair.color),
      mustache(hair),
    ]
    :beard => [
      shape(round_the_jaw(hair, 3.0 + 6.0 * head.looks.oldness), hair.color),
      mustache(hair),
    ]
  }
}

// Short hairs that thin out toward the cheek, over a tint that's too faint to have an edge. The
// tint is measured for the seating, and the hairs keep inside it.
fn stubble(hair: Hair) -> List<Mark> {
  head = hair.head
  jaw = traced([at(head.width, 0.0)] + head.jaw(), 1.0)
  cheek = traced(beard_line(head), 1.0)
  var marks = [patch(round_the_jaw(hair, 0.0), hair.color, opacity: 0.03)].list()

  // The scatter is always the same, so that it doesn't flicker as the years go by.
  var rng = random.new(1)
  for side in [-1.0, 1.0] {
    for index in 0..bristles_a_side {
      outer = jaw[index * jaw.size / bristles_a_side].toward(at(0.0, head.nose_y), 0.07)
      inner = cheek[index * cheek.size / bristles_a_side]
      depth = (F64(index * 3 % 7) + rng.float()) / 7.0
      root = inner.toward(outer, depth)
      ends = [
        corner(side * root.x, root.y - 0.4),
        corner(side * (root.x - 0.4 * rng.float()), root.y + 0.4),
      ]
      marks.push(line(ends, hair.color, 0.5, opacity: mix(0.2, 0.7, depth)))
    }
  }

  marks
}

// The right half of a beard's upper edge, from the ear to under the nose.
fn beard_line(head: Head) -> List<Point> {
  [
    corner(head.width - 3.0, 0.0),
    at(head.width * 0.8, head.nose_y - 1.0),
    at(head.mouth_width + 2.0, head.nose_y + 2.5),
    at(0.0, head.nose_y + 1.5),
  ]
}

fn round_the_jaw(hair: Hair, length: F64) -> List<Point> {
  head = hair.head
  jaw = [corner(head.width, 0.0)] + head.jaw()
    .map(point => at(point.x * (1.0 + length * 0.008), point.y + length * point.y / head.chin))
  edge = symmetric(jaw)
  (if length > 0.0 { hair.ruffled(edge) } else { edge }) + symmetric(beard_line(head)).reversed()
}

fn mustache(hair: Hair) -> Mark {
  head = hair.head
  (x, top, lip) = (head.mouth_width, head.nose_y + 1.4, head.mouth_y - 2.2)
  half = [
    corner(0.0, top + 0.8),
    at(x * 0.4, top),
    at(x, lip - 2.4),
    corner(x + 3.5, lip + 2.6),
    at(x * 0.5, lip),
    corner(0.0, lip - 0.6),
  ]
  shape(symmetric(half), hair.color.darker(0.08))
}
