// What somebody was doing when the shutter opened.
import ../rules/pupil { Nature }
import ./dice { Dice }
import ./genes { genes_of }
import ./years { Reunion }

// Left and right are the picture's.
pub table Glance | across: F64 | down: F64 {
  camera         | 0.0         | 0.0
  left           | -1.0        | 0.0
  right          | 1.0         | 0.0
  up             | 0.5         | -1.0
  shoes          | -0.2        | 1.0
}

pub type Mood = smile | grin | solemn | smirk | sulk

pub table Prank | words: Str {
  tongue        | "tongue out"
  wink          | "winking"
  squint        | "going cross-eyed"
  whistle       | "whistling innocently"
  wave          | "waving"
  rabbit_ears   | "making rabbit ears"
  paper_plane   | "about to launch a paper plane"
  frog          | "balancing a frog"
  bird          | "ignoring a bird"
  paper_crown   | "wearing a paper crown"
  party_hat     | "wearing a party hat"
  balloon       | "refusing to put down a balloon"
  toast         | "raising a glass"
}

pub data Pose {
  glance: Glance = :camera,
  mood: Mood = :smile,
  prank: Prank? = none,
  // The side that they lean to, or wink on, which is -1 or 1.
  side: F64 = 1.0,
  tilt_degrees: F64 = 0.0,
  folds_arms: Bool = false,
}

const any_age: List<Prank> = [:tongue, :wink, :whistle, :wave, :rabbit_ears, :bird, :paper_crown]
const at_school: List<Prank> = [:tongue, :squint, :rabbit_ears, :paper_plane, :frog, :balloon]
const at_reunions: List<Prank> = [:toast, :toast, :party_hat, :party_hat, :wink, :balloon]

pub fn pose_at(nature: Nature, reunion: Reunion) -> Pose {
  var dice = Dice(nature, :pose, occasion: Int(reunion))
  mischief = genes_of(nature).mischief
  glance: Glance = dice.pick([:left, :left, :left, :right, :right, :right, :up, :shoes])
  prank = dice.pick(any_age + (if reunion.is_at_school() { at_school } else { at_reunions }))
  misbehaves = dice.chance(0.9 * mischief * mischief)
  looks_away = dice.chance(0.15 + 0.45 * mischief) and prank != :squint
  side = dice.side()
  Pose {
    glance: if looks_away { glance } else { :camera },
    mood: dice.pick([:smile, :smile, :smile, :grin, :grin, :grin, :solemn, :smirk, :smirk, :sulk]),
    prank: if misbehaves { prank } else { none },
    side,
    tilt_degrees: side * dice.between(0.0, 3.0 + 6.0 * mischief),
    folds_arms: dice.chance(0.3),
  }
}
