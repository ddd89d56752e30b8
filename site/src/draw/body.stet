// A body's origin is in the middle of its hips. Heads are drawn large, so that faces can be read.
import ../life/blend { mix }
import ../life/outfit { Outfit }
import ./curve { Point, at, corner, oval, symmetric }
import ./head { Head, crown }
import ./ink { Mark, limb, line, on_both_sides, patch, shape }
import ./paint { Paint, along, rgb, white }

const wardrobe: [u32] = [
  0xa8362f, 0xc8672f, 0xd2a23c, 0x6d8440, 0x2f7a6c, 0x35709c, 0x39457f, 0x74457c, 0xbb5c78,
]

const trouser_cloth: [u32] = [0x3b3a42, 0x4b4036, 0x36415a, 0x7d705c]

pub data Colors { main: Paint, shirt: Paint, tie: Paint, legs: Paint }

fn colors_of(outfit: Outfit, is_girl: Bool) -> Colors {
  if outfit.is_uniform {
    main = rgb(match outfit.garment {
      :jacket => 0x2c3f66
      :cardigan => 0xa23b36
      :vest => 0x6f747c
      else => 0x365383
    })

    return Colors { main, shirt: white, tie: rgb(0xb8392f), legs: rgb(0x4d515b) }
  }

  (color, second) = (along(wardrobe, outfit.color), along(wardrobe, outfit.second_color))
  is_suit = outfit.garment == :jacket and not is_girl
  Colors {
    main: if is_suit { color.toward(rgb(0x3a3a42), 0.55) } else { color },
    shirt: second.lighter(0.82),
    tie: second,
    legs: if outfit.garment == :dress { color } else { along(trouser_cloth, outfit.second_color) },
  }
}

// Widths are from the middle. `shoulder_y` and `eye_y` are above the hips, so they're negative.
pub data Body {
  head: Head,
  outfit: Outfit,
  colors: Colors,
  legs: F64,
  shoulder_y: F64,
  eye_y: F64,
  neck: F64,
  shoulders: F64,
  waist: F64,
  arm: F64,
}

pub fn Body.new(head: Head, outfit: Outfit) -> Body {
  looks = head.looks
  neck_length = mix(3.0, 8.0, looks.maturity) - 5.0 * looks.oldness - 2.0 * looks.weight
  stature = 50.0 + 1.55 * looks.height_cm
  below_neck = stature - (head.chin - crown) - neck_length
  shoulder_y = -0.45 * below_neck
  build = 3.0 * looks.genes.roundness
  Body {
    head,
    outfit,
    colors: colors_of(outfit, looks.genes.is_girl),
    legs: 0.55 * below_neck,
    shoulder_y,
    eye_y: shoulder_y - neck_length - head.chin,
    neck: 9.0 + 1.5 * looks.maturity + 3.0 * head.manliness + 3.5 * looks.weight,
    shoulders: mix(28.0, 35.0, looks.maturity) + 6.0 * head.manliness + 4.0 * looks.weight + build,
    waist: mix(22.0, 27.0, looks.maturity) + 3.0 * head.manliness + 9.0 * looks.weight + build,
    arm: mix(13.0, 16.0, looks.maturity) + 2.0 * head.manliness + 2.0 * looks.weight,
  }
}

pub fn Body.bare_neck(self) -> List<Mark> {
  (x, chin) = (@neck, @eye_y + @head.chin)
  [
    shape(curve.rectangle(-x, chin - 16.0, 2.0 * x, @shoulder_y - chin + 22.0), @head.skin),
    patch(
      symmetric([corner(x, chin - 12.0), corner(x, chin), at(0.0, chin + 4.5)]),
      @head.crease(),
      opacity: 0.3,
    ),
  ]
}

// The outline of the trunk, with a neckline that dips `dip` below the shoulders.
pub fn Body.trunk(self, dip: F64) -> List<Point> {
  y = @shoulder_y
  symmetric([
    at(0.0, y + dip),
    corner(@neck + 0.5, y - 3.0),
    at(@shoulders - 9.0, y + 5.0),
    at(@shoulders - 3.0, y + 16.0),
    at(@waist + 1.0, y * 0.35),
    corner(@waist, 3.0),
  ])
}

// Draws the arm on the right, from its shoulder to `wrist`.
pub fn Body.sleeve(self, elbow: Point, wrist: Point) -> List<Mark> {
  is_sleeveless = @outfit.garment == :vest or @outfit.garment == :pinafore
  shoulder = at(@shoulders - @arm * 0.45, @shoulder_y + 6.0 + @arm * 0.5)
  limb([shoulder, elbow, wrist], if is_sleeveless { @colors.shirt } else { @colors.main }, @arm)
}

pub fn Body.hand(self, center: Point) -> Mark {
  shape(oval(center, @arm * 0.46, @arm * 0.42), @head.skin)
}

pub fn Body.resting_arm(self) -> List<Mark> {
  wrist = at(@waist - 10.0, -5.0)
  @sleeve(at(@shoulders - 2.0, @shoulder_y * 0.36), wrist) + [@hand(wrist.moved(-4.5, 7.5))]
}

pub fn Body.folded_arms(self) -> List<Mark> {
  y = @shoulder_y * 0.36
  elbow = Point { ..at(@shoulders - 4.0, y), is_corner: true }
  ink.on_side(-1.0, @sleeve(elbow, at(-8.0, y + 3.0)))
    + [@hand(at(4.0 - @waist, y - 8.0))]
    + @sleeve(elbow, at(12.0 - @waist, y - 1.0))
}
