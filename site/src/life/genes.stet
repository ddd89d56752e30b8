// What a person is born with, and keeps. Unless it says otherwise, each number is from 0 to 1.
import ../rules/pupil { Nature }
import ../rules/ranges { Span }
import ./blend { mix }
import ./dice { Dice }

pub type Frames = round | square | cat_eye

pub data Eyes { size: F64, gap: F64, slant: F64, openness: F64, color: F64 }
pub data Brows { weight: F64, arch: F64 }
pub data Nose { size: F64, length: F64, width: F64, bridge: F64 }
pub data Mouth { width: F64, fullness: F64, has_dimples: Bool, has_gap: Bool }

pub data Genes {
  is_girl: Bool,
  skin: F64,
  warmth: F64,
  hair: F64,
  redness: F64,
  curl: F64,
  roundness: F64,
  stature: F64,
  mischief: F64,
  squareness: F64,
  chin: F64,
  ears: F64,
  eyes: Eyes,
  brows: Brows,
  nose: Nose,
  mouth: Mouth,
  has_freckles: Bool,
  has_mole: Bool,
  // The side of their parting, which is -1 or 1.
  side: F64,
  frames: Frames,
  favorite_color: F64,
}

pub fn genes_of(nature: Nature) -> Genes {
  var dice = Dice(nature, :genes)
  ranges = nature.ranges
  skin = within(ranges.skin, dice.share())

  // Within their own ranges, hair and eyes lean the way that they usually do with such skin.
  hair = within(ranges.hair, mix(dice.share().pow(1.6), 1.0, min(skin * skin * 2.4, 0.9)))
  curl = within(ranges.curl, dice.share().pow(mix(2.4, 0.35, skin)))
  eye_color = mix(dice.share(), 1.0, min(skin * 1.2, 0.85))
  nose_size = within(ranges.nose, dice.share())
  Genes {
    is_girl: nature.sex == :girl,
    skin,
    warmth: dice.share(),
    hair,
    redness: dice.share().powi(2),
    curl,
    roundness: within(ranges.face, dice.share()),
    stature: within(ranges.height, dice.share()),
    mischief: within(ranges.mischief, dice.share()),
    squareness: dice.share(),
    chin: dice.share(),
    ears: mix(nose_size, dice.share(), 0.4),
    eyes: Eyes {
      size: dice.share(),
      gap: dice.share(),
      slant: dice.share(),
      openness: dice.share(),
      color: eye_color,
    },
    brows: Brows { weight: dice.share(), arch: dice.share() },
    nose: Nose { size: nose_size, length: dice.share(), width: dice.share(), bridge: dice.share() },
    mouth: Mouth {
      width: dice.share(),
      fullness: mix(dice.share(), skin, 0.3),
      has_dimples: dice.chance(0.2),
      has_gap: dice.chance(0.2),
    },
    has_freckles: dice.chance(0.4 - 0.35 * skin),
    has_mole: dice.chance(0.14),
    side: dice.side(),
    frames: dice.pick(if nature.sex == :girl { Frames.all } else { Frames.all[..2] }),
    favorite_color: dice.share(),
  }
}

fn within(span: Span, share: F64) -> F64 {
  F64(span.at((share * 100.0).round().to_int_clamped(0, 100))) / 100.0
}

test "every gene that has a range is inside it" (nature: Nature) {
  genes = genes_of(nature)
  ranges = nature.ranges
  for (gene, span) in [
    (genes.skin, ranges.skin),
    (genes.hair, ranges.hair),
    (genes.curl, ranges.curl),
    (genes.roundness, ranges.face),
    (genes.nose.size, ranges.nose),
    (genes.stature, ranges.height),
    (genes.mischief, ranges.mischief),
  ] {
    expect F64(span.low) / 100.0 <= gene <= F64(span.high) / 100.0
  }
}
