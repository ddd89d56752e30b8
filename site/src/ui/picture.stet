import ../draw/furniture { books, padlock, slate_y }
import ../draw/ink { strokes }
import ../photograph { Likeness, Photograph }
import ../rules/pupil { Pupil }
import ../rules/sight { Place }
import ../scenery { Scenery }
import ../yearbook { Yearbook }
import ./drawing { Drawing }
import ./spotlight

pub view Picture(book: Yearbook, photograph: Photograph) {
  live scenery = Scenery(photograph)
  live tied = spotlight.tied_at(photograph.age)
  live first_seated = photograph.places.find_where(place => place.is_seated())

  frame = photograph.frame

  <svg
    class="picture"
    role="img"
    aria-label="The class at {photograph.age}"
    viewBox="{frame.left} {-frame.top} {frame.right - frame.left} {frame.top - frame.bottom}"
  >
    <Drawing strokes={@scenery.behind}/>
    for at, place in photograph.places key place.figure.who {
      if at == @first_seated { <Drawing strokes={@scenery.bench}/> }
      who = place.figure.who
      pupil = book.class.pupils[who]
      <Person
        pupil={pupil}
        likeness={photograph.likenesses[who]}
        place={place}
        is_tied={@tied.has(pupil.id)}
      />
    }
    <Drawing strokes={@scenery.slate}/>
    <text class="chalk" y={slate_y - 2.0} font-size="17">"Age {photograph.age}"</text>
    <text class="chalk" y={slate_y + 15.0} font-size="13">"{book.year_at(photograph.age)}"</text>
  </svg>
}

// The keyboard reaches each person by their name in the caption.
view Person(pupil: Pupil, likeness: Likeness, place: Place, is_tied: Bool) {
  <g
    class="person"
    role="presentation"
    class.lit={spotlight.is_chosen(pupil.id) or spotlight.pointed_at == pupil.id}
    class.tied={is_tied}
    data-tip={pupil.name}
    style.transform="translate({place.seat.x}px, {-place.y()}px)"
    on.click={spotlight.choose(pupil.id)}
    on.pointerenter={spotlight.point_at(pupil.id)}
    on.pointerleave={spotlight.point_at(none)}
  >
    <Drawing strokes={strokes(books(place))}/>
    <Drawing strokes={likeness.strokes}/>
    if pupil.is_locked {
      <g class="padlock"><Drawing strokes={strokes(padlock(place))}/></g>
    }
  </g>
}
