// Puts the parts of a head together.
import ../life/pose { Pose }
import ../life/style { Style }
import ./eyes { brows, eyes, glasses }
import ./hair { Hair }
import ./head { Head }
import ./ink { Mark, moved }
import ./mouth { mouth }
import ./paint { Paint }
import ./pranks { hat }
import ./trimmings { hair_bow, tied_hair, whiskers }
import ./wrinkles { wrinkles }

// The layers are painted in this order, with the body between the first two. Only a pair of
// glasses comes after the eyes and the mouth, so nobody's own hair can cover them.
pub data Face {
  behind: List<Mark>,
  head: List<Mark>,
  eyes_and_mouth: List<Mark>,
  glasses: List<Mark>,
}

pub fn Face.new(head: Head, style: Style, pose: Pose, ribbon: Paint) -> Face {
  hair = Hair(head, style)

  // The head turns a little with the glance, so whatever is nearer the camera shifts further.
  (across, down) = (pose.glance.across, pose.glance.down)
  Face {
    behind: hair.behind(),
    head: tied_hair(hair, ribbon)
      + moved(head.ears(), -0.8 * across, 0.0)
      + head.skull()
      + moved(wrinkles(head) + head.freckles(), 1.2 * across, down)
      + whiskers(hair, style.whiskers)
      + moved(head.nose(), 2.2 * across, down)
      + hair.in_front()
      + hat(hair, pose)
      + (if style.has_bow { hair_bow(hair, ribbon) } else { [] })
      + moved(brows(head, pose, hair.color), 1.4 * across, down),
    eyes_and_mouth: moved(eyes(head, pose) + mouth(head, pose), 1.4 * across, down),
    glasses: moved(glasses(head), 1.4 * across, down),
  }
}
