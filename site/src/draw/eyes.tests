import ../life/aging { looks_at }
import ../life/years { Age }
import ../rules/pupil { Nature }

// Returns how far each pupil is to the right of its eye's middle, for the left eye and the right.
fn gaze(head: Head, pose: Pose) -> List<F64> {
  pupils = eyes(head, pose).filter(mark => mark.fill == black)
  pupils.map(mark => {
    x = mark.points.sum(point => point.x) / F64(mark.points.size)
    x - head.eye_x * x.sign()
  })
}

test "both eyes look the way of the glance" (nature: Nature, age: Age) {
  head = Head(looks_at(nature, age))
  expect gaze(head, Pose { glance: :left }).map(x => x < -2.0) == [true, true]
  expect gaze(head, Pose { glance: :right }).map(x => x > 2.0) == [true, true]
  expect gaze(head, Pose { prank: :squint }).map(x => x > 0.0) == [true, false]
  expect gaze(head, Pose { prank: :wink }).size == 1
}
