import ../draw/furniture { padlock }
import ../draw/ink { strokes }
import ../layout { Layer, chalk_color, chalk_on_slate, layers_of, view_box }
import ../photograph { Photograph }
import ../rules/pupil { Pupil }
import ../rules/sight { Place }
import ../yearbook { Yearbook }
import ./drawing { Drawing }
import ./spotlight

pub view Picture(book: Yearbook, photograph: Photograph) {
  live layers = layers_of(photograph)
  live tied = spotlight.tied_at(photograph.age)

  <svg
    class="picture"
    role="img"
    aria-label="The class at {photograph.age}"
    viewBox={view_box(photograph)}
  >
    for layer in @layers {
      if layer.place is some(place) {
        pupil = book.class.pupils[place.figure.who]
        <Person pupil={pupil} layer={layer} place={place} is_tied={@tied.has(pupil.id)}/>
      } else {
        <Drawings layer={layer}/>
      }
    }
    for at, chalk in chalk_on_slate(book, photograph.age) key at {
      <text class="chalk" y={chalk.y} font-size={chalk.size} fill={chalk_color}>{chalk.words}</text>
    }
  </svg>
}

view Drawings(layer: Layer) {
  for at, drawing in layer.drawings key at { <Drawing strokes={drawing}/> }
}

// The keyboard reaches each person by their name in the caption.
view Person(pupil: Pupil, layer: Layer, place: Place, is_tied: Bool) {
  (x, y) = layer.origin()

  <g
    class="person"
    role="presentation"
    class.lit={spotlight.is_chosen(pupil.id) or spotlight.pointed_at == pupil.id}
    class.tied={is_tied}
    data-tip={pupil.name}
    style.transform="translate({x}px, {y}px)"
    on.click={spotlight.choose(pupil.id)}
    on.pointerenter={spotlight.point_at(pupil.id)}
    on.pointerleave={spotlight.point_at(none)}
  >
    <Drawings layer={layer}/>
    if pupil.is_locked {
      <g class="padlock"><Drawing strokes={strokes(padlock(place))}/></g>
    }
  </g>
}
