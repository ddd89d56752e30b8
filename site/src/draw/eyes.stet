import ../life/blend { mix }
import ../life/genes { Frames }
import ../life/pose { Pose }
import ./curve { Point, at, corner, oval }
import ./head { Head }
import ./ink { Mark, dot, line, moved, on_both_sides, on_side, patch }
import ./paint { Paint, along, black, rgb, white }

const iris_colors: [u32] = [0x7fa9c9, 0x6f8f9c, 0x6b8f5a, 0x8a7038, 0x5e3a1e, 0x38210f]

// The opening of the eye on the right, measured from its own middle.
data Lids { reach: F64, above: F64, below: F64, slant: F64 }

fn Lids.new(head: Head, pose: Pose) -> Lids {
  (looks, genes) = (head.looks, head.looks.genes.eyes)
  size = mix(0.9, 1.12, genes.size) * mix(1.05, 0.97, looks.maturity)
  open =
    mix(0.78, 1.1, genes.openness) * mix(1.0, 0.8, looks.maturity) * mix(1.0, 0.8, looks.oldness)
  is_lowered = pose.glance == :shoes or pose.mood == :sulk or pose.mood == :smirk
  Lids {
    reach: 6.0 * size,
    above: 4.5 * size * open * (if is_lowered { 0.75 } else { 1.0 }),
    below: 3.5 * size * open * (if pose.mood == :grin { 0.75 } else { 1.0 }),
    slant: (mix(-0.5, 1.3, genes.slant) - 0.9 * looks.sag) / 6.0,
  }
}

fn Lids.bulge(self, x: F64) -> F64 { max(0.0, 1.0 - x * x / (@reach * @reach)).pow(0.7) }

fn Lids.top(self, x: F64) -> F64 { -@above * @bulge(x) - @slant * x }

fn Lids.bottom(self, x: F64) -> F64 { @below * @bulge(x) - @slant * x }

fn Lids.upper(self) -> List<Point> {
  [-1.0, -0.6, 0.0, 0.6, 1.0].map(it => Point {
    x: it * @reach,
    y: @top(it * @reach),
    is_corner: it.abs() == 1.0,
  })
}

fn Lids.lower(self) -> List<Point> {
  [0.6, 0.0, -0.6].map(it => at(it * @reach, @bottom(it * @reach)))
}

// Returns as much of a circle as shows between the lids.
fn Lids.clip(self, center: Point, radius: F64) -> List<Point> {
  oval(center, radius, radius, points: 10).map(point => {
    x = point.x.clamp(-@reach, @reach)
    at(x, min(max(point.y, @top(x)), @bottom(x)))
  })
}

pub fn eyes(head: Head, pose: Pose) -> List<Mark> {
  lids = Lids(head, pose)
  [-1.0, 1.0].flat_map(side => {
    outward = if pose.prank == :squint { -1.1 } else { pose.glance.across * side }
    eye = if pose.prank == :wink and side == pose.side {
      winking(lids)
    } else {
      open_eye(head, lids, at(2.5 * outward, 1.4 * pose.glance.down - 0.3), side)
    }

    on_side(side, moved(eye, head.eye_x, 0.0))
  })
}

fn open_eye(head: Head, lids: Lids, gaze: Point, side: F64) -> List<Mark> {
  genes = head.looks.genes
  iris = lids.reach * mix(0.56, 0.49, head.looks.maturity)
  upper = lids.upper()
  flick = corner(lids.reach + 1.6, lids.top(lids.reach) - 1.3)
  [
    Mark { ..patch(upper + lids.lower(), white), stroke: head.crease(), width: 0.5 },
    patch(lids.clip(gaze, iris), along(iris_colors, genes.eyes.color)),
    patch(lids.clip(gaze, iris * 0.55), black),
    dot(gaze.moved(-1.0 * side, -0.9), 0.75, white),
    if genes.is_girl { line(upper + [flick], black, 1.45) } else { line(upper, black, 1.15) },
    line(
      upper[1..4].map(point => at(point.x * 1.3, point.y - 2.0)),
      head.crease(),
      0.7,
      opacity: 0.2 + 0.35 * head.looks.maturity,
    ),
  ]
}

fn winking(lids: Lids) -> List<Mark> {
  [line([at(-lids.reach, 1.2), at(0.0, -1.6), at(lids.reach, 0.8)], black, 1.6)]
}

pub fn brows(head: Head, pose: Pose, hair: Paint) -> List<Mark> {
  genes = head.looks.genes.brows
  weight = mix(1.1, 2.2, genes.weight) + head.manliness * (0.9 + head.looks.oldness)
  frown = if pose.mood == :sulk and pose.prank is none { 2.6 } else { 0.0 }
  [-1.0, 1.0].flat_map(side => {
    is_raised =
      pose.prank == :whistle or pose.glance == :up or (pose.mood == :smirk and side != pose.side)
    y = -9.2 + 0.8 * head.manliness - (if is_raised { 2.0 } else { 0.0 })
    peak = at(1.5, y - mix(0.6, 2.6, genes.arch) + frown * 0.3)
    (inner, outer) = (at(-6.5, y + frown), corner(8.0, y + 1.4 + head.looks.sag))
    brow = [inner, peak, outer, peak.moved(0.0, -weight), inner.moved(0.4, -weight)]
    on_side(side, moved([patch(brow, hair.darker(0.22))], head.eye_x, 0.0))
  })
}

table lens(frames: Frames) -> List<Point> {
  :round   => oval(at(0.0, 0.3), 9.2, 8.6)
  :square  => [at(-8.6, -5.4), at(0.0, -6.8), at(9.0, -5.4), at(9.2, 2.0), at(6.4, 7.0), at(-5.6, 7.0), at(-8.8, 2.0)]
  :cat_eye => [at(-8.6, -3.6), at(0.0, -6.6), corner(11.4, -8.0), at(8.6, 3.6), at(1.0, 7.4), at(-7.0, 4.6)]
}

pub fn glasses(head: Head) -> List<Mark> {
  if not head.looks.has_glasses { return [] }
  genes = head.looks.genes
  color = along([0x2b2326, 0x4a2a18, 0x2f3b55, 0x7c2230], genes.favorite_color)
  width = if genes.frames == :round { 1.1 } else { 1.6 }
  rim = lens(genes.frames).map(point => point.moved(head.eye_x, 0.0))
  on_both_sides([
    patch(rim, white, opacity: 0.12),
    Mark { points: rim, is_closed: true, stroke: color, width },
    line([at(0.0, -2.8), at(head.eye_x - 9.0, -1.8)], color, width),
    line([at(head.eye_x + 9.2, -2.4), at(head.width - 1.0, -3.4)], color, width),
  ])
}
