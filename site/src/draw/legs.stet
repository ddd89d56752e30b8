// Everything below the hips, which is all that depends on where somebody is put.
import ../life/blend { mix }
import ./body { Body }
import ./curve { Point, at, corner, oval, symmetric }
import ./ink { Mark, limb, line, on_both_sides, patch, shape }
import ./paint { rgb, white }

// Somebody who's sitting has their knees toward the camera, so their thighs look short.
pub fn legs(body: Body, is_seated: Bool) -> List<Mark> {
  knee = if is_seated {
    at(body.waist * 0.62, 14.0)
  } else {
    at(body.waist * 0.5, body.legs * 0.45)
  }

  ankle = at(body.waist * 0.44, body.legs * (if is_seated { 0.64 } else { 1.0 }) - 8.0)
  shoe = shape(oval(ankle.moved(1.5, 6.5), body.arm * 0.72, body.arm * 0.48), rgb(0x35282a))
  shin = limb([knee, ankle], body.head.skin, body.waist * 0.5) + sock(body, knee, ankle)
  clothed = match body.outfit.legwear {
    :trousers => on_both_sides([shoe, trouser_leg(body, knee, ankle.moved(0.0, 3.0))])
    :shorts =>
      on_both_sides(shin + [shoe, trouser_leg(body, knee.moved(0.0, -6.0), knee.moved(0.0, 2.0))])
    :skirt => on_both_sides(shin + [shoe]) + skirt(body, knee)
  }

  light_on_knee = patch(oval(knee.moved(0.0, -5.0), body.waist * 0.4, 6.0), white, opacity: 0.08)
  if is_seated { clothed + on_both_sides([light_on_knee]) } else { clothed }
}

fn sock(body: Body, knee: Point, ankle: Point) -> List<Mark> {
  looks = body.head.looks
  if looks.age > 14 { return [] }
  color = if looks.genes.is_girl { white } else { rgb(0x7d828b) }

  // A mischievous child's socks have come down.
  limb([knee.toward(ankle, mix(0.5, 0.85, looks.genes.mischief)), ankle], color, body.waist * 0.51)
}

fn trouser_leg(body: Body, knee: Point, hem: Point) -> Mark {
  (x, half) = (body.waist, body.waist * (if body.outfit.legwear == :shorts { 0.48 } else { 0.36 }))
  outer = [corner(x, -6.0), knee.moved(x * 0.5, -2.0), corner(hem.x + half, hem.y)]
  inner = [
    corner(hem.x - half, hem.y),
    knee.moved(-x * 0.44, 0.0),
    corner(0.0, 6.0),
    corner(0.0, -6.0),
  ]
  shape(outer[..] + inner, body.colors.legs)
}

fn skirt(body: Body, knee: Point) -> List<Mark> {
  (x, flare) = (body.waist, knee.x + body.waist * 0.56)
  hem = knee.y + mix(6.0, 20.0, body.head.looks.maturity)
  half = [corner(x - 1.0, -6.0), at(flare, knee.y - 3.0), corner(flare, hem), at(0.0, hem + 2.0)]
  pleats = [0.25, 0.7].map(
    it => line([at(x * it, knee.y), at(flare * it, hem)], body.colors.legs.darker(0.3), 0.8)
  )
  [shape(symmetric(half), body.colors.legs)] + on_both_sides(pleats)
}
