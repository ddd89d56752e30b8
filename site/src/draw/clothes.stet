// Everything that's worn between the neck and the hips.
import ./body { Body }
import ./curve { at, corner, oval, symmetric }
import ./ink { Mark, dot, line, moved, on_both_sides, patch, shape }
import ./paint { rgb, white }
import ./trimmings { bow }

pub fn clothes(body: Body) -> List<Mark> {
  (main, y) = (body.colors.main, body.shoulder_y)
  match body.outfit.garment {
    :dress => bare_chest(body) + [shape(body.trunk(17.0), main)] + belt(body) + neckwear(body)
    :pinafore =>
      [shape(body.trunk(3.0), body.colors.shirt)] + neckwear(body) + bib(body) + collar(body)
    :sweater | :vest => v_neck(body, -0.3 * y)
    :cardigan => v_neck(body, -0.42 * y) + buttons(body, -0.42 * y)
    :jacket =>
      v_neck(body, -0.6 * y) + lapels(body, -0.6 * y) + buttons(body, -0.6 * y) + collar(body)
  }
}

fn bare_chest(body: Body) -> List<Mark> {
  [patch(oval(at(0.0, body.shoulder_y + 9.0), body.neck + 3.0, 11.0), body.head.skin)]
}

fn v_neck(body: Body, depth: F64) -> List<Mark> {
  y = body.shoulder_y
  opening = symmetric([
    at(0.0, y + 3.0),
    corner(body.neck + 1.0, y - 3.0),
    corner(body.neck + 3.0, y),
    corner(0.0, y + depth),
  ])
  trim = symmetric([corner(body.neck + 3.5, y), corner(0.0, y + depth + 1.0)])
  [shape(body.trunk(3.0), body.colors.main), patch(opening, body.colors.shirt)]
    + neckwear(body)
    + [line(trim, body.colors.main.darker(0.25), 2.6)]
    + (if body.outfit.garment == :jacket { [] } else { collar(body) })
}

fn collar(body: Body) -> List<Mark> {
  (x, y) = (body.neck, body.shoulder_y)
  if body.outfit.neckwear == :pearls { return [] }
  wing = [
    corner(x + 0.5, y - 4.5),
    corner(x + 4.5, y),
    corner(x * 0.75, y + 11.0),
    corner(0.5, y + 3.5),
  ]
  on_both_sides([shape(wing, body.colors.shirt)])
    + (if body.outfit.neckwear == :bow_tie {
      moved(bow(body.colors.tie), 0.0, y + 6.0)
    } else {
      []
    })
}

fn neckwear(body: Body) -> List<Mark> {
  y = body.shoulder_y
  match body.outfit.neckwear {
    :tie => tie(body)
    :pearls => {
      string = symmetric([at(body.neck, y), at(body.neck * 0.7, y + 7.5), at(0.0, y + 11.5)])
      curve.traced(string, 3.8).map(point => shape(oval(point, 1.8, 1.8, points: 5), white))
    }
    :nothing | :bow_tie => []
  }
}

// The more mischief there is in somebody, the more crooked their tie.
fn tie(body: Body) -> List<Mark> {
  genes = body.head.looks.genes
  length = -body.shoulder_y * (if body.outfit.garment == :jacket { 0.5 } else { 0.25 })
  blade =
    symmetric([corner(3.2, 0.0), corner(1.8, 5.5), corner(3.8, length - 6.0), corner(0.0, length)])
  stripe = line([at(-2.0, 10.5), at(2.2, 8.5)], rgb(0xecc964), 1.2)
  moved(
    ink.turned([shape(blade, body.colors.tie), stripe], genes.side * 7.0 * genes.mischief),
    0.0,
    body.shoulder_y + 3.5,
  )
}

fn lapels(body: Body, depth: F64) -> List<Mark> {
  (x, y) = (body.neck, body.shoulder_y)
  lapel = [
    corner(x + 2.0, y - 2.0),
    corner(x + 9.0, y + 12.0),
    corner(x + 5.0, y + 15.0),
    corner(x + 7.5, y + 19.0),
    corner(0.0, y + depth + 3.0),
  ]
  (left, top) = (body.waist * 0.62, y * 0.6)
  badge = symmetric([corner(3.4, 0.0), at(3.2, 4.5), corner(0.0, 8.5)])
  on_both_sides([shape(lapel, body.colors.main.lighter(0.07))])
    + (if body.outfit.is_uniform { moved([shape(badge, rgb(0xe2b84f))], left, top) } else { [] })
}

fn buttons(body: Body, depth: F64) -> List<Mark> {
  top = body.shoulder_y + depth
  [line([at(0.0, top + 2.0), at(0.0, 3.0)], body.colors.main.darker(0.4), 0.9)]
    + [0.8, 0.5, 0.2].map(it => dot(at(2.6, top * it), 1.4, rgb(0xe4d3a8)))
}

fn bib(body: Body) -> List<Mark> {
  (x, y) = (body.neck, body.shoulder_y)
  half = [
    corner(x + 1.0, y + 21.0),
    corner(x + 2.0, y - 1.5),
    corner(x + 10.0, y + 2.5),
    corner(body.waist + 1.0, y * 0.4),
    corner(body.waist, 3.0),
  ]
  [shape(symmetric(half), body.colors.main)]
}

fn belt(body: Body) -> List<Mark> {
  y = body.shoulder_y * 0.25
  [
    line(
      [at(2.0 - body.waist, y), at(0.0, y + 2.0), at(body.waist - 2.0, y)],
      body.colors.main.darker(0.35),
      4.0,
    ),
  ]
}
