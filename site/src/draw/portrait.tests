// The seating is proved for figures. These tests tie a figure to the drawing that it stands for.
import ../readers { ink_of, is_within }
import ../rules/ranges { Feature, Ranges, Span }
import ./paint

test "a figure's outline holds all of its drawing" (nature: Nature, age: Age, is_seated: Bool) {
  set_time_limit(120s)
  portrait = Portrait(nature, age)
  outline = portrait.figure(0).outline
  for point in ink_of(portrait.marks(is_seated)) { expect is_within(outline, point) }
}

fn expect_face_measured(nature: Nature, age: Age) {
  portrait = Portrait(nature, age)
  face = portrait.figure(0).face
  expect portrait.eyes_and_mouth.all(mark => portrait.upper_half.has(mark))

  // The closest-set eyes are 31 from corner to corner, and the pen and the slack add 3.
  expect 34 <= face.right - face.left < 62 and 20 < face.top - face.bottom < 56
  for point in ink_of(portrait.eyes_and_mouth) {
    expect F64(face.left) <= point.x <= F64(face.right)
    expect F64(face.bottom) <= -point.y <= F64(face.top)
  }
}

test "a figure's face holds the eyes and the mouth that are drawn" (nature: Nature, age: Age) {
  set_time_limit(120s)
  expect_face_measured(nature, age)
}

test "a child with the narrowest of heads has a face that holds the eyes and the mouth" {
  var least = Ranges {}
  for feature in Feature.all { least.set(feature, Span { high: 0 }) }
  expect_face_measured(Nature { seed: 3043125051, sex: :boy, ranges: least }, 10)
}

test "nothing of their own is painted over the eyes and mouth, but for clear glasses" (
  nature: Nature,
  age: Age,
) {
  portrait = Portrait(nature, age)
  marks = portrait.marks(false)
  glasses = if portrait.body.head.looks.has_glasses { 8 } else { 0 }
  expect marks[..marks.size - glasses].ends_with(portrait.eyes_and_mouth)
  expect marks[marks.size - glasses..].all(
    mark => mark.width < 2.0 and (mark.fill is none or mark.opacity < 0.2)
  )
}

test "whoever is measured as taller is drawn taller" (first: Nature, second: Nature, age: Age) {
  set_time_limit(120s)
  [shorter, taller] = [Portrait(first, age), Portrait(second, age)].sorted_by(
    it => it.figure(0).height_mm
  ) else panic("there are two")
  if shorter.figure(0).height_mm < taller.figure(0).height_mm {
    expect shorter.body.legs - shorter.body.eye_y < taller.body.legs - taller.body.eye_y
  }
}

test "every prank shows in the drawing" {
  nature = Nature { seed: 1, sex: :girl }
  body = Portrait(nature, 7).body
  style = style_at(nature, :infants)
  (calm, naughty) = (Pose {}, Pose { prank: each(pose.Prank.all) })
  expect arms(body, naughty) != arms(body, calm)
    or Face(body.head, style, naughty, paint.white) != Face(body.head, style, calm, paint.white)
}
