// The head and the nose. A head's origin is midway between its eyes.
import ../life/aging { Looks }
import ../life/blend { mix }
import ./paint { Paint, along, rgb }
import ./curve { Point, at, oval, symmetric }
import ./ink { Mark, dot, line, on_both_sides, on_side, patch, shape }

pub const crown = -41.0

const cool_skins: [u32] = [0xfbdfd2, 0xeebfa3, 0xcf9871, 0x9c6645, 0x68412e]
const warm_skins: [u32] = [0xf9e0c2, 0xebc293, 0xcd975f, 0xa0673a, 0x724528]

// The measurements that the parts of a head share. Widths are from the middle.
pub data Head {
  looks: Looks,
  skin: Paint,
  // This is 0 for women and children, and 1 for a grown man.
  manliness: F64,
  width: F64,
  eye_x: F64,
  nose_y: F64,
  nose_width: F64,
  mouth_y: F64,
  mouth_width: F64,
  chin: F64,
}

pub fn Head.new(looks: Looks) -> Head {
  genes = looks.genes
  manliness = if genes.is_girl { 0.0 } else { looks.maturity }
  width = mix(26.5, 32.0, genes.roundness) + manliness
  grown_chin = mix(35.0, 43.0, genes.chin) + 4.0 * manliness - 2.0 * genes.roundness
  chin = mix(mix(29.0, 34.0, genes.chin), grown_chin, looks.maturity) + 1.5 * looks.weight
  nose_length = mix(0.36, 0.47, mix(genes.nose.length, genes.nose.size, 0.5))
  nose_y = chin * nose_length + 1.5 * looks.oldness
  nose_growth = 0.82 + 0.2 * looks.maturity + 0.12 * manliness + 0.14 * looks.oldness
  Head {
    looks,
    skin: along(cool_skins, genes.skin).toward(along(warm_skins, genes.skin), genes.warmth),
    manliness,
    width,
    eye_x: width * mix(0.39, 0.46, genes.eyes.gap),
    nose_y,
    nose_width: mix(3.8, 7.4, mix(genes.nose.width, genes.nose.size, 0.6)) * nose_growth,
    mouth_y: mix(nose_y, chin, 0.38),
    mouth_width: mix(7.5, 11.0, genes.mouth.width) + 1.6 * looks.maturity,
    chin,
  }
}

// The color of lines on the skin.
pub fn Head.crease(self) -> Paint {
  @skin.toward(rgb(0x3a120c), mix(0.5, 0.75, @looks.genes.skin))
}

// The right half of the outline, from the cheek to the chin.
pub fn Head.jaw(self) -> List<Point> {
  looks = @looks
  square = looks.genes.squareness
  grown_jaw = mix(0.68, 0.79, square) + 0.05 * @manliness
  jaw = @width * mix(mix(0.74, 0.82, square), grown_jaw, looks.maturity)
  cheek = @width * mix(0.99, 0.94, looks.maturity) + 4.0 * looks.weight
  [
    at(cheek, @chin * 0.34 + 3.0 * looks.sag),
    at(jaw + 4.0 * looks.weight + 1.2 * looks.sag, @chin * 0.7 + 3.0 * looks.sag),
    at(@width * mix(0.32, 0.44, square) + 2.0 * looks.weight, @chin - 2.4),
    at(0.0, @chin),
  ]
}

pub fn Head.skull(self) -> List<Mark> {
  dome = [at(0.0, crown), at(@width * 0.6, crown + 6.0), at(@width * 0.95, -19.0), at(@width, -2.0)]
  jaw = @jaw()
  edge = dome[1..] + jaw
  shadow = edge + edge[1..edge.size - 1].reversed().map(point => at(point.x * 0.8, point.y * 0.93))
  blush = @skin.toward(rgb(0xe0504a), 0.55)
  cheek = at(@width * 0.6, @nose_y - 1.0)
  glow = mix(0.2, 0.11, @looks.maturity) - 0.04 * @manliness
  [shape(symmetric(dome + jaw), @skin), patch(shadow, @crease(), opacity: 0.13)] + on_both_sides([
    patch(oval(cheek, 8.0, 6.0), blush, glow),
    patch(oval(cheek, 5.5, 4.0), blush, glow),
  ])
}

pub fn Head.ears(self) -> List<Mark> {
  out = mix(3.0, 8.5, @looks.genes.ears) + @looks.oldness
  lobe = mix(10.0, 14.0, @looks.genes.ears) + 4.0 * @looks.oldness
  x = @width
  on_both_sides([
    shape(
      [
        at(x - 3.0, -2.0),
        at(x + out * 0.6, -5.0),
        at(x + out, 1.0),
        at(x + out * 0.5, lobe - 2.0),
        at(x - 3.0, lobe),
      ],
      @skin.darker(0.05),
    ),
    line(
      [at(x + 0.5, 0.0), at(x + out * 0.55, -1.0), at(x + out * 0.4, lobe * 0.5)],
      @crease(),
      0.9,
      opacity: 0.55,
    ),
  ])
}

pub fn Head.nose(self) -> List<Mark> {
  (w, y) = (@nose_width, @nose_y)
  bridge = @looks.genes.nose.bridge
  droop = mix(0.6, 2.2, bridge * @looks.maturity) + 0.8 * @looks.oldness
  top = at(2.4, mix(5.0, -3.0, max(bridge * 0.7, @looks.maturity)))
  side = [top, at(w * mix(0.5, 0.7, bridge), y * 0.5), at(w * 0.85, y - 3.4)]
  tip = [at(w * 0.88, y - 3.6), at(w, y - 1.0), at(w * 0.55, y + 0.2), at(0.0, y + droop)]
  [
    patch(
      side + [at(w * 0.7, y), at(0.0, y + droop), at(w * 0.3, y - 3.0)],
      @crease(),
      opacity: 0.2,
    ),
    patch(oval(at(0.0, y - 2.0), w * 0.8, 3.0), rgb(0xd8584c), opacity: 0.13),
    line(side, @crease(), 0.8, opacity: 0.45 * @looks.maturity),
    line(symmetric(tip), @crease(), 1.1, opacity: 0.85),
    dot(at(-w * 0.2, y - 3.2), 1.3, paint.white, opacity: 0.25),
  ]
}

pub fn Head.freckles(self) -> List<Mark> {
  genes = @looks.genes
  var marks = List<Mark>()
  if genes.has_freckles {
    spots = [
      at(7.0, 7.0), at(11.0, 9.5), at(14.5, 7.5), at(18.0, 10.0), at(14.0, 12.0), at(20.5, 7.0),
    ]
    fade = mix(0.5, 0.25, @looks.maturity)
    marks = on_both_sides(spots.map(spot => dot(spot, 0.75, rgb(0x96491f), opacity: fade)))
  }

  if genes.has_mole {
    marks += on_side(genes.side, [
      dot(at(@mouth_width + 4.0, @nose_y + 2.0), 1.0, @skin.darker(0.7)),
    ])
  }

  marks
}
