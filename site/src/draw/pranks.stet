// Mischief that takes an arm or a hat. The rest is in the eyes and the mouth.
import ../life/pose { Pose, Prank }
import ./body { Body }
import ./curve { Point, at, corner, oval, symmetric }
import ./hair { Hair }
import ./ink { Mark, dot, limb, line, moved, on_both_sides, on_side, patch, shape, turned }
import ./paint { Paint, black, rgb, white }
import ./head

const gold = rgb(0xf0c445)
const red = rgb(0xd8433b)

pub fn arms(body: Body, pose: Pose) -> List<Mark> {
  // A row is painted from the left, so on that side a raised hand is in front of the neighbor.
  if busy_arm(body, pose.prank) is some(busy) { return body.resting_arm() + on_side(-1.0, busy) }
  if pose.folds_arms { body.folded_arms() } else { on_both_sides(body.resting_arm()) }
}

fn busy_arm(body: Body, prank: Prank?) -> List<Mark>? {
  skin = body.head.skin
  beside_ear = at(body.head.width + 16.0, body.eye_y + 4.0)
  beside_chin = at(body.head.width + 15.0, body.eye_y + body.head.chin - 6.0)
  match try prank {
    :wave => holding(body, beside_ear, fingers(skin, [-55.0, -16.0, 2.0, 19.0, 37.0], 15.0))
    :rabbit_ears => holding(body, beside_chin, fingers(skin, [-15.0, 15.0], 19.0))
    :paper_plane => holding(body, beside_ear, paper_plane())
    :toast => holding(body, beside_chin, glass())
    :balloon => holding(body, beside_chin, balloon(body.eye_y - beside_chin.y - 62.0))
    else => none
  }
}

// `thing` has its origin in the hand.
fn holding(body: Body, hand: Point, take thing: List<Mark>) -> List<Mark> {
  elbow = corner(body.shoulders + 3.0, body.shoulder_y * 0.5)
  wrist = hand.toward(elbow, 9.0 / hand.distance_to(elbow))
  body.sleeve(elbow, wrist) + moved(thing, hand.x, hand.y) + [body.hand(hand)]
}

fn fingers(skin: Paint, angles: [F64], length: F64) -> List<Mark> {
  angles.flat_map(angle => turned(limb([at(0.0, 0.0), at(0.0, -length)], skin, 3.2), angle))
}

fn paper_plane() -> List<Mark> {
  nose = corner(-12.0, -24.0)
  [
    shape([nose, corner(9.0, -6.0), corner(1.0, 0.0)], white.darker(0.12)),
    shape([nose, corner(17.0, -12.0), corner(6.0, -3.0)], white),
  ]
}

fn glass() -> List<Mark> {
  bowl = symmetric([corner(6.5, -29.0), at(6.0, -18.0), at(0.0, -12.0)])
  wine = symmetric([corner(6.0, -23.0), at(5.2, -17.5), at(0.0, -13.0)])
  [
    line([at(0.0, -13.0), at(0.0, 10.0)], white, 1.4),
    line([at(-4.5, 10.5), at(4.5, 10.5)], white, 1.4),
    Mark { ..shape(bowl, white), opacity: 0.75 },
    patch(wine, rgb(0x9c2438)),
  ]
}

fn balloon(height: F64) -> List<Mark> {
  center = at(-4.0, height)
  [
    line([at(0.0, 0.0), at(1.5, height * 0.4), center], black, 0.7),
    shape([center.moved(0.0, 17.0), center.moved(3.0, 24.0), center.moved(-3.0, 24.0)], red),
    shape(oval(center, 17.0, 20.0), red),
    patch(oval(center.moved(-6.0, -8.0), 3.4, 5.0), white, opacity: 0.5),
  ]
}

fn frog() -> List<Mark> {
  green = rgb(0x74ad4a)
  eye = [
    shape(oval(at(5.0, -17.0), 3.6, 3.6), green),
    dot(at(5.0, -17.3), 2.3, white),
    dot(at(5.0, -17.3), 1.2, black),
  ]
  on_both_sides([shape(oval(at(9.5, -4.5), 4.5, 3.5), green)])
    + [shape(oval(at(0.0, -9.5), 10.5, 7.5), green)]
    + on_both_sides(eye)
    + [line([at(-6.0, -11.5), at(0.0, -9.0), at(6.0, -11.5)], black, 0.8)]
}

// Returns whatever is on top of the hair, in the head's own coordinates.
pub fn hat(hair: Hair, pose: Pose) -> List<Mark> {
  marks: List<Mark> = match pose.prank {
    some(:paper_crown) => paper_crown()
    some(:party_hat) => party_hat()
    some(:bird) => bird()
    some(:frog) => moved(frog(), 0.0, 4.0)
    else => []
  }

  // A hat stays in the middle of the head, which is between the two faces behind it.
  on_side(pose.side, moved(turned(marks, 8.0), 0.0, head.crown - hair.top))
}

fn paper_crown() -> List<Mark> {
  half = [
    corner(0.0, -15.0), corner(5.5, -3.0), corner(12.0, -13.0), corner(16.0, -1.0),
    corner(25.0, -10.0), corner(22.0, 12.0), at(0.0, 10.0),
  ]
  [shape(symmetric(half), gold)]
}

fn party_hat() -> List<Mark> {
  [
    shape(symmetric([corner(0.0, -30.0), corner(13.5, 5.0), at(0.0, 8.0)]), rgb(0x3fa3b5)),
    line([at(-9.5, -2.5), at(7.0, -9.0)], gold, 2.4),
    line([at(-5.0, -14.0), at(3.6, -18.0)], gold, 2.4),
    dot(at(0.0, -30.0), 3.6, red),
  ]
}

fn bird() -> List<Mark> {
  brown = rgb(0x8a6748)
  [
    line([corner(-2.0, 2.0), corner(0.0, -5.0), corner(2.5, 2.0)], black, 0.9),
    shape([corner(10.0, -17.5), corner(16.0, -15.5), corner(10.0, -14.0)], gold),
    shape(
      [
        corner(-17.0, -16.0), at(-2.0, -15.0), at(5.5, -21.0), at(11.0, -15.0), at(6.0, -4.5),
        at(-6.0, -5.0),
      ],
      brown,
    ),
    patch(oval(at(6.0, -10.0), 4.0, 4.6), rgb(0xe06a35)),
    dot(at(7.0, -17.0), 1.1, black),
  ]
}
