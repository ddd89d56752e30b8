// What the camera takes in.
import ./sight { Box, Place }

const margin = 36
const foreground = 44

// All of their face is inside the frame.
pub spec fn is_in_frame(place: Place, frame: Box) -> Bool {
  face = place.figure.face
  frame.left <= place.seat.x + face.left
    and place.seat.x + face.right <= frame.right
    and frame.bottom <= place.y() + face.bottom
    and place.y() + face.top <= frame.top
}

// Every frame is 16 wide to 9 high, so that the photographs match.
pub fn frame_round(places: [Place]) -> Box {
  claim every place in places { is_in_frame(place, result) }

  var held = Box { left: 0, right: 0, bottom: -foreground, top: 0 }
  for done, place in places {
    invariant every earlier in places[..done] { is_in_frame(earlier, held) }

    face = place.figure.face
    held.left = min(held.left, place.seat.x + face.left - 2 * margin)
    held.right = max(held.right, place.seat.x + face.right + 2 * margin)
    held.bottom = min(held.bottom, place.y() + face.bottom)
    held.top =
      max(held.top, place.y() + max(face.top + 2 * margin, place.figure.outline.top) + margin / 2)
  }

  widened(held)
}

fn widened(box: Box) -> Box {
  claim result.left <= box.left and box.right <= result.right
  claim result.bottom == box.bottom and box.top <= result.top
  claim (result.right - result.left) * 9 == (result.top - result.bottom) * 16

  unit = max((box.right - box.left).ceil_div(16), (box.top - box.bottom).ceil_div(9))
  left = box.left - (unit * 16 - (box.right - box.left)) / 2
  Box { left, right: left + unit * 16, bottom: box.bottom, top: box.bottom + unit * 9 }
}

expect widened(Box { left: -10, right: 10, bottom: 0, top: 90 })
  == Box { left: -80, right: 80, bottom: 0, top: 90 }
