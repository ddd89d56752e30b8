import ../photograph { Photograph }
import ./drawing { Drawing }

pub view Picture(photograph: Photograph) {
  frame = photograph.frame

  <svg
    class="picture"
    viewBox="{frame.left} {-frame.top} {frame.right - frame.left} {frame.top - frame.bottom}"
  >
    for place in photograph.places key place.figure.who {
      <g class="person" transform="translate({place.seat.x} {-place.y()})">
        <Drawing strokes={photograph.likenesses[place.figure.who].strokes}/>
      </g>
    }
  </svg>
}
