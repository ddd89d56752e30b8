// The school yard. It's the same in every photograph, but the ivy and the tree keep growing.
import random
import ../life/blend { mix, ramp }
import ../life/years { Age, reunion_of }
import ../rules/sight { Box }
import ./curve { at, corner, oval, rectangle, symmetric }
import ./ink { Mark, line, moved, patch, shape, turned }
import ./paint { along, rgb, white }

const foot_of_wall = -70.0
const stone = rgb(0xe2d2b2)
const leaves: [u32] = [0x4d7044, 0x6f9152, 0x93ad63]

// The edges of the picture, in a drawing's coordinates.
data Edges { left: F64, right: F64, top: F64, bottom: F64 }

pub fn yard(frame: Box, age: Age) -> List<Mark> {
  edges = Edges {
    left: F64(frame.left),
    right: F64(frame.right),
    top: F64(-frame.top),
    bottom: F64(-frame.bottom),
  }

  growth = ramp(F64(age), 7.0, 80.0)
  wall(edges)
    + windows(edges)
    + ground(edges)
    + ivy(edges, growth)
    + tree(edges, growth)
    + (if reunion_of(age).is_at_school() { [] } else { bunting(edges) })
}

fn Edges.band(self, top: F64, bottom: F64) -> List<curve.Point> {
  rectangle(@left - 2.0, top, @right - @left + 4.0, bottom - top)
}

fn wall(edges: Edges) -> List<Mark> {
  var marks = [patch(edges.band(edges.top - 2.0, foot_of_wall), stone)].list()
  var rng = random.new(1)
  for course in 0..((foot_of_wall - edges.top) / 24.0).ceil().to_int_clamped(0, 100) {
    y = foot_of_wall - 24.0 * F64(course + 1)
    marks.push(line([corner(edges.left, y), corner(edges.right, y)], stone.darker(0.12), 0.8))
    for _ in 0..5 {
      x = 56.0 * F64(rng.between(-13, 12)) + 28.0 * F64(course % 2)
      marks.push(patch(rectangle(x, y + 1.0, 55.0, 22.0), rgb(0xb08a5a), opacity: 0.14))
    }
  }

  marks
}

fn windows(edges: Edges) -> List<Mark> {
  (top, sill) = (edges.top + 34.0, mix(edges.top, foot_of_wall, 0.62))
  arch =
    symmetric([at(0.0, top), at(34.0, top + 14.0), corner(48.0, top + 50.0), corner(48.0, sill)])
  bars = [-16.0, 16.0].map(x => line([corner(x, top + 4.0), corner(x, sill)], white, 2.4))
    + [0.0, 0.33, 0.66].map(share => {
      y = mix(top + 48.0, sill, share)
      line([corner(-48.0, y), corner(48.0, y)], white, 2.4)
    })

  window = [
    Mark { ..patch(arch, stone), stroke: stone.darker(0.14), width: 20.0 },
    Mark { ..patch(arch, rgb(0x9db6bd)), stroke: white, width: 5.0 },
  ][..]
    + bars
    + [shape(rectangle(-62.0, sill, 124.0, 10.0), stone.lighter(0.3))]
  middle = (edges.left + edges.right) / 2.0
  [-1.5, -0.5, 0.5, 1.5].flat_map(bay => moved(window, middle + 236.0 * bay, 0.0))
}

fn ground(edges: Edges) -> List<Mark> {
  [
    patch(edges.band(foot_of_wall - 22.0, foot_of_wall), stone.darker(0.16)),
    patch(edges.band(foot_of_wall, edges.bottom + 2.0), rgb(0x93a566)),
    patch(edges.band(foot_of_wall, foot_of_wall + 14.0), rgb(0x7d9158)),
  ]
}

// Each year adds leaves above the last, and moves none of the old ones.
fn ivy(edges: Edges, growth: F64) -> List<Mark> {
  var rng = random.new(2)
  var marks = List<Mark>()
  for i in 0..mix(24.0, 190.0, growth).to_int_clamped(0, 200) {
    height = F64(i) / 190.0
    x = edges.left + rng.float() * rng.float() * mix(120.0, 260.0, height * height)
    leaf = symmetric([corner(0.0, -11.0), at(10.0, -3.0), corner(0.0, 13.0)])
    tilted = turned([patch(leaf, along(leaves, rng.float() * 0.7))], mix(-50.0, 50.0, rng.float()))
    marks += moved(tilted, x, mix(foot_of_wall, edges.top, height))
  }

  marks
}

// The class planted this in their first year.
fn tree(edges: Edges, growth: F64) -> List<Mark> {
  (x, root) = (edges.right - 44.0, foot_of_wall + 16.0)
  size = growth.pow(0.7)
  (top, girth, spread) =
    (mix(root - 110.0, edges.top + 50.0, size), mix(1.6, 19.0, growth), mix(20.0, 135.0, size))
  trunk = [
    corner(x - girth * 1.4, root),
    at(x - girth, root - 30.0),
    corner(x - girth * 0.6, top),
    corner(x + girth * 0.6, top),
    at(x + girth, root - 30.0),
    corner(x + girth * 1.4, root),
  ]
  var marks = [shape(trunk, rgb(0x7a5b43))].list()
  var rng = random.new(3)
  for i in 0..46 {
    (angle, reach) = ((360.0 * rng.float()).to_radians(), spread * rng.float().sqrt())
    center = at(x + reach * angle.cos(), top + 0.7 * reach * angle.sin())
    marks.push(
      patch(
        oval(center, spread * 0.3, spread * 0.24),
        along(leaves, F64(i) / 60.0 + 0.25 * rng.float()),
      )
    )
  }

  marks
}

fn bunting(edges: Edges) -> List<Mark> {
  string = [
    at(edges.left, edges.top + 4.0),
    at((edges.left + edges.right) / 2.0, edges.top + 20.0),
    at(edges.right, edges.top + 4.0),
  ]
  colors = [rgb(0xc9564a), rgb(0xeec85e), white, rgb(0x5b86b0)]
  pegs = curve.traced(string, 36.0)
  [line(string, rgb(0x6b5a48), 1.0)] + List.filled_by(pegs.size, i => {
    peg = pegs[i]
    patch(
      [corner(peg.x - 11.0, peg.y), corner(peg.x + 11.0, peg.y), corner(peg.x, peg.y + 25.0)],
      colors[i % 4],
    )
  })
}
