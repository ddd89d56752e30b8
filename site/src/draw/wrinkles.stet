// Lines come in one at a time, and laughter and worry leave different ones.
import ../life/blend { mix, ramp }
import ./curve { Point, at, symmetric }
import ./head { Head }
import ./ink { Mark, line, on_both_sides }

pub fn wrinkles(head: Head) -> List<Mark> {
  marks = on_both_sides(round_an_eye(head) + round_the_mouth(head)) + across_the_forehead(head)
  marks.filter(mark => mark.opacity > 0.0)
}

// The line starts to show when the face's wrinkles reach `from`.
fn wrinkle(head: Head, from: F64, take points: List<Point>) -> Mark {
  line(points, head.crease(), 0.85, opacity: 0.6 * ramp(head.looks.wrinkles, from, from + 0.4))
}

fn round_an_eye(head: Head) -> List<Mark> {
  x = head.eye_x
  laughter = mix(0.35, 0.0, head.looks.cheer)
  bag = 6.0 + 1.5 * head.looks.sag
  [
    wrinkle(head, laughter, [at(x + 8.0, 0.0), at(x + 12.0, -1.2)]),
    wrinkle(head, laughter + 0.1, [at(x + 8.0, 1.8), at(x + 11.8, 3.0)]),
    wrinkle(head, laughter + 0.3, [at(x + 7.2, 3.4), at(x + 10.0, 6.4)]),
    wrinkle(head, 0.08, [at(x - 5.0, 4.2), at(x, bag), at(x + 5.5, 4.8)]),
    wrinkle(head, 0.55, [at(x - 3.5, bag + 1.6), at(x + 1.5, bag + 3.0), at(x + 7.0, bag + 1.2)]),
    wrinkle(head, mix(0.05, 0.8, head.looks.cheer), [at(2.8, -13.0), at(2.0, -9.5), at(2.5, -6.0)]),
  ]
}

fn round_the_mouth(head: Head) -> List<Mark> {
  (x, y) = (head.mouth_width, head.mouth_y)
  cheek = head.width * 0.76
  [
    wrinkle(head, 0.0, [
      at(head.nose_width + 1.4, head.nose_y - 2.5),
      at(x + 2.6, y - 4.5),
      at(x + 4.2, y + 1.5),
    ]),
    wrinkle(head, 0.4, [at(x + 1.8, y + 2.5), at(x + 2.8, y + 7.0), at(x + 1.0, head.chin - 3.5)]),
    wrinkle(head, 0.5, [
      at(cheek + 0.5, head.nose_y),
      at(cheek - 0.5, y),
      at(cheek - 3.5, y + 7.0),
    ]),
  ]
}

fn across_the_forehead(head: Head) -> List<Mark> {
  worry = mix(0.02, 0.25, head.looks.cheer)
  [(-19.0, 0.56, 0.0), (-23.0, 0.5, 0.15), (-27.0, 0.36, 0.35)].map(((y, reach, delay)) => {
    x = head.width * reach
    wrinkle(head, worry + delay, symmetric([at(x, y + 1.2), at(x * 0.5, y - 0.4), at(0.0, y)]))
  })
}
