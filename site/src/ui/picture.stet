import ../draw/furniture { bench, books, slate, slate_y }
import ../draw/ink { strokes }
import ../draw/yard { yard }
import ../photograph { Photograph }
import ./drawing { Drawing }

pub view Picture(photograph: Photograph, title: Str, year: Int) {
  live steps = strokes(photograph.caption.filter(line => line.row > 0).flat_map(bench))
  live front_bench = strokes(photograph.caption.filter(line => line.row == 0).flat_map(bench))
  live first_seated = photograph.places.find_where(place => place.is_seated())

  frame = photograph.frame

  <svg
    class="picture"
    role="img"
    aria-label="{title}: the class at {photograph.age}"
    viewBox="{frame.left} {-frame.top} {frame.right - frame.left} {frame.top - frame.bottom}"
  >
    <Drawing strokes={strokes(yard(frame, photograph.age))}/>
    <Drawing strokes={@steps}/>
    for at, place in photograph.places key place.figure.who {
      if at == @first_seated { <Drawing strokes={@front_bench}/> }
      <g class="person" style.transform="translate({place.seat.x}px, {-place.y()}px)">
        <Drawing strokes={strokes(books(place))}/>
        <Drawing strokes={photograph.likenesses[place.figure.who].strokes}/>
      </g>
    }
    <Drawing strokes={strokes(slate())}/>
    <text class="chalk" y={slate_y - 2.0} font-size="17">"Age {photograph.age}"</text>
    <text class="chalk" y={slate_y + 15.0} font-size="13">"{year}"</text>
  </svg>
}
