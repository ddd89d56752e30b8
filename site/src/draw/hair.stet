// Hair is drawn with its parting on the right, and flipped for those who part it on the left.
import ../life/blend { mix, ramp }
import ../life/style { Fringe, Haircut, Style }
import ./curve { Point, at, corner, mirrored, oval, symmetric, traced }
import ./head { Head }
import ./ink { Mark, dot, line, on_both_sides, on_side, patch, shape }
import ./paint { Paint, along, rgb }

const plain_hair: [u32] = [0xecd08c, 0xc9a05a, 0x8d6238, 0x583a26, 0x33241f, 0x1e1a1d]
const red_hair: [u32] = [0xeeb070, 0xd4702c, 0xa9481f, 0x6c2f1b, 0x3a211c, 0x211a1b]

// Past this much baldness, there's only hair at the sides.
const bald_on_top = 0.62

pub fn hair_color(head: Head) -> Paint {
  (looks, genes) = (head.looks, head.looks.genes)

  // Fair children darken a little as they grow up.
  shade = mix(genes.hair, 1.0, 0.12 * looks.maturity)
  color = along(plain_hair, shade).toward(along(red_hair, shade), genes.redness)
  color.toward(rgb(0xf0eee9).toward(rgb(0xb4b4b8), genes.hair * genes.warmth), looks.gray)
}

pub data Hair {
  head: Head,
  cut: Haircut,
  color: Paint,
  curl: F64,
  top: F64,
  sides: F64,
  length: F64,
}

pub fn Hair.new(head: Head, style: Style) -> Hair {
  (curl, baldness) = (head.looks.genes.curl, head.looks.baldness)
  cut = if baldness > 0.2 and style.haircut != :crop { Haircut.slick } else { style.haircut }

  // Tight curls stand out further, and don't hang so low.
  spring = ramp(curl, 0.5, 1.0)
  body = spring
    * (if cut.length > 0.0 { 8.0 } else if cut.dressing == :loose { cut.top * 0.6 } else { 0.5 })
  Hair {
    head,
    cut,
    color: hair_color(head),
    curl: if cut == :set { max(curl, 0.58) } else { curl },
    top: mix(cut.top + body, 1.5, ramp(baldness, 0.1, bald_on_top)),
    sides: cut.sides + body * 0.9,
    length: cut.length * mix(1.0, 0.55, spring),
  }
}

// Waves or curls an edge, to suit the hair.
pub fn Hair.ruffled(self, edge: [Point]) -> List<Point> {
  if @curl < 0.3 or (@curl <= 0.55 and @length < 20.0) { return edge.list() }
  is_curly = @curl > 0.55
  trace = traced(edge, if is_curly { mix(5.5, 3.2, ramp(@curl, 0.55, 1.0)) } else { 10.0 })
  depth = if is_curly { mix(1.2, 0.7, ramp(@curl, 0.55, 1.0)) } else { 2.4 * @curl }
  List.filled_by(trace.size, i => {
    if i == 0 or i == trace.size - 1 { return Point { ..trace[i], is_corner: true } }
    (before, after) = (trace[i - 1], trace[i + 1])
    out = (if i % 2 == 1 { depth } else { -depth }) / max(before.distance_to(after), 0.1)
    point = trace[i].moved((after.y - before.y) * out, (before.x - after.x) * out)
    Point { ..point, is_corner: is_curly and i % 2 == 0 }
  })
}

// The outer edge on the right, from the top of the head down.
fn Hair.outer_edge(self) -> List<Point> {
  (width, top) = (@head.width + @sides, head.crown - @top)
  dome = [at(0.0, top), at(width * 0.58, top + 6.0), at(width * 0.94, top * 0.46)]
  if @length == 0.0 {
    return dome[..] + [at(width - 0.8, -7.0), corner(@head.width - 0.6, 3.0)]
  }

  flare = if @length > 20.0 { 2.0 } else { -1.0 }
  dome[..] + [
    at(width + 0.8, -3.0),
    at(width + flare - @sides * 0.1, @length * 0.68),
    corner(width - 2.0 - @sides * 0.6, @length),
  ]
}

// The edge beside the face on the right, from the bottom up to the temple.
fn Hair.inner_edge(self) -> List<Point> {
  x = @head.width
  if @length == 0.0 { return [corner(x - 2.8, 3.0), at(x - 3.0, -6.0)] }
  tip = if @length > 35.0 { x - 9.0 } else { x - 3.0 }
  [corner(tip, @length - 1.0), at(x - 2.0, min(@length * 0.45, 18.0)), at(x - 2.6, -4.0)]
}

// The edge across the forehead, from right to left.
fn Hair.hairline(self) -> List<Point> {
  x = @head.width
  fringe: Fringe = if @curl > 0.75 and @cut.fringe != :parted { :brushed_back } else { @cut.fringe }
  loss = ramp(@head.looks.baldness, 0.0, bald_on_top)
  match fringe {
    :blunt => symmetric([corner(x - 3.4, -12.5), at(x * 0.5, -15.0), at(0.0, -15.6)])
    :parted => symmetric([at(x - 6.0, -14.0), at(x * 0.45, -23.5), corner(0.0, -31.0)])
    :swept => [
      at(x - 5.0, -16.0),
      corner(x * 0.5, -30.0),
      at(x * 0.05, -23.0),
      at(-x * 0.5, -18.0),
      corner(3.4 - x, -12.0),
    ]
    :tufts => List.filled_by(11, i => {
      across = 1.0 - F64(i) / 5.0
      y = (if i % 2 == 0 { -24.0 } else { -17.0 }) + 7.0 * across * across
      Point { x: (x - 4.0) * across - F64(i % 2) * 2.0, y, is_corner: true }
    })
    :brushed_back => symmetric([
      at(x - 5.0, -15.0 - 3.0 * loss),
      at(x * mix(0.66, 0.56, loss), mix(-25.0, -33.0, loss)),
      at(x * 0.3, mix(-28.0, -35.5, loss)),
      at(0.0, mix(-28.0, -35.0, loss * loss)),
    ])
  }
}

// What hangs behind the neck.
pub fn Hair.behind(self) -> List<Mark> {
  if @length < 20.0 { return [] }
  x = @head.width + @sides * 0.4 - 1.5
  [
    patch(
      symmetric([corner(x, -10.0), corner(x - 2.0, @length - 1.5), at(0.0, @length - 3.0)]),
      @color.darker(0.35),
    ),
  ]
}

pub fn Hair.in_front(self) -> List<Mark> {
  if @head.looks.baldness > bald_on_top { return @horseshoe() }
  half = @outer_edge()
  var over = mirrored(half[1..]) + half
  if @cut.dressing == :quiff and @curl < 0.55 {
    over[half.size - 1] = half[0].moved(-2.0, -3.0)
    over[half.size - 2] = over[half.size - 2].moved(-2.0, -8.0)
  }

  hairline = if @curl > 0.55 { @ruffled(@hairline()) } else { @hairline() }
  inner = @inner_edge()
  cap = shape(@ruffled(over) + inner + hairline + mirrored(inner), @color)
  shadow = line(hairline.map(point => point.moved(0.0, 1.2)), @head.crease(), 2.4, opacity: 0.2)
  on_side(
    @head.looks.genes.side,
    [shadow, cap] + (if @curl > 0.55 { @ringlets() } else { @strands() }),
  )
}

fn Hair.horseshoe(self) -> List<Mark> {
  x = @head.width
  reach = mix(-28.0, -19.0, ramp(@head.looks.baldness, bald_on_top, 1.0))
  start = x * mix(0.76, 0.92, ramp(reach, -28.0, -19.0))
  edge = @ruffled([
    corner(start, reach),
    at(x + 2.0, reach + 5.0),
    at(x + 4.0, -9.0),
    corner(x - 0.6, 3.0),
  ])
  wisps = 1.0 - ramp(@head.looks.baldness, 0.7, 0.95)
  on_both_sides([shape(edge + @inner_edge(), @color)])
    + [patch(oval(at(-8.0, -34.0), 8.0, 3.0), paint.white, opacity: 0.25)]
    + [0.0, 2.6, 5.2].map(
      it => line(
        [at(-x * 0.62, -33.5 + it), at(0.0, -42.0 + it), at(x * 0.6, -35.5 + it)],
        @color,
        0.9,
        opacity: wisps,
      )
    )
}

// Straight hair is combed away from the parting, and down each side.
fn Hair.strands(self) -> List<Mark> {
  (width, top) = (@head.width + @sides, head.crown - @top)
  (dark, shine) = (@color.darker(0.3), @color.lighter(0.3))
  parting = match @cut.fringe {
    :swept => @head.width * 0.42
    else => 0.0
  }

  gleam = [
    at(-width * 0.74, top * 0.62),
    at(-width * 0.48, top + 9.0),
    at(-width * 0.12, top + 5.0),
  ]
  var marks = [line(gleam, shine, 2.6, opacity: 0.55)].list()
  if @head.looks.baldness > 0.3 { return marks }
  for side in [-1.0, 1.0] {
    for (reach, drop) in [(0.9, 5.0), (0.76, 11.5)] {
      end = at(side * width * reach, -18.0 - drop * 0.5)
      start = at(parting + side * 2.0, top + drop)
      marks.push(
        line(
          [start, start.toward(end, 0.55).moved(side * 3.5, -4.5), end],
          dark,
          0.8,
          opacity: 0.55,
        )
      )
    }

    if @length > 15.0 {
      x = side * (width - 3.0)
      marks.push(
        line(
          [at(x, -12.0), at(x + side * 0.8, @length * 0.4), at(x - side * 2.5, @length - 5.0)],
          dark,
          0.8,
          opacity: 0.6,
        )
      )
    }
  }

  marks
}

fn Hair.ringlets(self) -> List<Mark> {
  if @top < 4.0 { return [] }
  (x, top) = (@head.width + @sides * 0.35, head.crown - @top * 0.3 + 3.0)
  color = if @head.looks.gray > 0.5 { @color.darker(0.25) } else { @color.lighter(0.22) }
  arch = symmetric([
    at(x, @length * 0.7 - 14.0),
    at(x * 0.88, -23.0),
    at(x * 0.5, top + 4.0),
    at(0.0, top),
  ])
  spots = traced(arch, 9.0)
  List.filled_by(spots.size, i => {
    spot = spots[i].moved(0.0, if i % 2 == 0 { 1.8 } else { -1.8 })
    line(
      [spot.moved(-1.8, 1.0), spot.moved(0.0, -1.2), spot.moved(1.8, 0.6)],
      color,
      0.9,
      opacity: 0.8,
    )
  })
}
