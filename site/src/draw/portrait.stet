// One person at one age. It's drawn from their own nature alone, whoever else is in the class.
import ../life/aging { looks_at }
import ../life/outfit { outfit_at }
import ../life/pose { Pose, pose_at }
import ../life/style { style_at }
import ../life/years { Age, reunion_of }
import ../rules/pupil { Nature }
import ../rules/sight { Figure }
import ./body { Body }
import ./clothes { clothes }
import ./face { Face }
import ./head { Head }
import ./ink { Mark, moved, turned }
import ./legs { legs }
import ./measure { box_round, outline_of }
import ./pranks { arms }

pub data Portrait { body: Body, pose: Pose, upper_half: List<Mark>, eyes_and_mouth: List<Mark> }

pub fn Portrait.new(nature: Nature, age: Age) -> Portrait {
  reunion = reunion_of(age)
  pose = pose_at(nature, reunion)
  body = Body(Head(looks_at(nature, age)), outfit_at(nature, reunion))
  face = Face(body.head, style_at(nature, reunion), pose, body.colors.tie)
  upper_half = on_neck(body, pose, face.behind)
    + body.bare_neck()
    + clothes(body)
    + arms(body, pose)
    + on_neck(body, pose, face.head + face.eyes_and_mouth + face.glasses)
  Portrait { body, pose, upper_half, eyes_and_mouth: on_neck(body, pose, face.eyes_and_mouth) }
}

// The head tilts about its chin.
fn on_neck(body: Body, pose: Pose, take marks: List<Mark>) -> List<Mark> {
  chin = body.head.chin
  moved(turned(moved(marks, 0.0, -chin), pose.tilt_degrees), 0.0, body.eye_y + chin)
}

pub fn Portrait.marks(self, is_seated: Bool) -> List<Mark> { legs(@body, is_seated) + @upper_half }

pub fn Portrait.figure(self, who: Int) -> Figure {
  claim result.who == who

  Figure {
    who,
    height_mm: (@body.head.looks.height_cm * 10.0).to_int_clamped(),
    legs: @body.legs.to_int_clamped(),
    face: box_round(@eyes_and_mouth),
    outline: Frozen.of(outline_of(@marks(true))),
  }
}
