// A class at one age: drawn, seated, framed and captioned.
import ./draw/ink { Stroke, strokes }
import ./draw/portrait { Portrait }
import ./life/blend { mix, ramp }
import ./life/pose { Pose }
import ./life/years { Age }
import ./rules/caption { Line, lines_of }
import ./rules/fairness { Swap, is_by_height, is_fair, is_named, is_paired }
import ./rules/frame { frame_round, is_in_frame }
import ./rules/pairs { Pair }
import ./rules/pupil { Nature }
import ./rules/seating { arrange }
import ./rules/seats { Spacing, Staging }
import ./rules/sight { Box, Figure, Place, every_face_shows }

// How one person came out, ready to be shown.
pub data Likeness { pose: Pose, height_mm: Int, strokes: List<Stroke> }

// A `who` in any of these is a position in the list of people that the photograph was taken of.
pub type Photograph {
  pub readonly age: Age,
  pub readonly likenesses: List<Likeness>,
  // These are in the order in which they're painted.
  pub readonly places: List<Place>,
  pub readonly pairs: List<Pair>,
  pub readonly swaps: List<Swap>,
  // Pairs have put somebody behind a taller person.
  pub readonly is_height_upset: Bool,
  pub readonly caption: List<Line>,
  pub readonly frame: Box,
  // Where everyone was put before the photographer looked.
  first_try: ProofOnly<List<Place>>,
}
  // Everyone appears exactly once.
  claim is_permutation(@places.map(place => place.figure.who), range_list(0, @likenesses.size))
  // The caption lists the same people, a row to a line, from back to front and from left to right.
  claim @caption.flat_map(line => line.places) == @places
  claim every line in @caption { line.is_true() }
  claim every at in 1..@caption.size { @caption[at - 1].row > @caption[at].row }
  // Nobody's eyes or mouth are behind somebody else, or cut off by the edge.
  claim every_face_shows(@places)
  claim every place in @places { is_in_frame(place, @frame) }
  // People are seated by height or in pairs, and only moved or raised so that a face can be seen.
  claim is_fair(@first_try, @swaps, @places, @pairs)
  claim @is_height_upset == (not is_by_height(@first_try) and not is_by_height(@places))

pub fn Photograph.new(people: [Nature], age: Age, pairs: [Pair] = []) -> Photograph {
  claim result.likenesses.size == people.size and result.age == age and result.pairs == pairs
  claim terminates

  // Each person is measured and drawn from their own nature alone, whoever else is in the class.
  claim every place in result.places {
    who = place.figure.who
    portrait = Portrait(people[who], age)
    place.figure == portrait.figure(who)
      and identical(
        result.likenesses[who],
        likeness_of(portrait, place.figure.height_mm, place.is_seated()),
      )
  }

  portraits = people.map(nature => Portrait(nature, age))
  figures = List.filled_by(portraits.size, who => portraits[who].figure(who))
  seating = arrange(figures, staging_for(portraits, age), pairs: pairs)
  proof keeps_everyone(seating.places, figures)
  likenesses = List.filled_by(portraits.size, who => {
    is_seated = seating.places.any(place => place.figure.who == who and place.is_seated())
    likeness_of(portraits[who], figures[who].height_mm, is_seated)
  })

  Photograph {
    age,
    likenesses,
    places: seating.places,
    pairs,
    swaps: seating.swaps,
    is_height_upset: seating.is_height_upset,
    caption: lines_of(seating.places),
    frame: frame_round(seating.places),
    first_try: seating.first_try,
  }
}

// If somebody is behind a taller person, a note says that one of the two changed seats, or that
// pairs have upset the order. That's no excuse if neither of the two is in a pair.
pub proof fn keeps_height_order(photograph: Photograph, back: Place, front: Place) {
  require photograph.places.has(back) and photograph.places.has(front)
  require back.seat.row > front.seat.row and back.figure.height_mm < front.figure.height_mm
  claim is_named(photograph.swaps, back)
    or is_named(photograph.swaps, front)
    or (photograph.is_height_upset and not photograph.pairs.is_empty())

  claim is_named(photograph.swaps, back)
    or is_named(photograph.swaps, front)
    or is_paired(back.figure, photograph.pairs)
    or is_paired(front.figure, photograph.pairs)
}

// Two classes that share a pupil show the same face, so neither a tie nor rerolling the others can
// change it. Only the legs depend on the seat.
pub proof fn keeps_features(
  before: [Nature],
  after: [Nature],
  old_pairs: [Pair],
  new_pairs: [Pair],
  age: Age,
  was: Place,
  now: Place,
) {
  require Photograph(before, age, pairs: old_pairs).places.has(was)
    and Photograph(after, age, pairs: new_pairs).places.has(now)
  require before[was.figure.who] == after[now.figure.who]
  claim if was.is_seated() == now.is_seated() {
    identical(
      Photograph(before, age, pairs: old_pairs).likenesses[was.figure.who],
      Photograph(after, age, pairs: new_pairs).likenesses[now.figure.who],
    )
  }
}

proof fn keeps_everyone(places: [Place], figures: [Figure]) {
  require is_permutation(places.map(place => place.figure), figures)
  require every who in 0..figures.size { figures[who].who == who }
  claim is_permutation(places.map(place => place.figure.who), range_list(0, figures.size))

  permutation_map(places.map(place => place.figure), figures, figure => figure.who)
  prove figures.map(figure => figure.who) == range_list(0, figures.size)
  prove places.map(place => place.figure).map(figure => figure.who)
    == places.map(place => place.figure.who)
}

fn likeness_of(portrait: Portrait, height_mm: Int, is_seated: Bool) -> Likeness {
  Likeness { pose: portrait.pose, height_mm, strokes: strokes(portrait.marks(is_seated)) }
}

// The benches suit the class's legs, and the youngest can't quite reach the ground.
fn staging_for(portraits: [Portrait], age: Age) -> Staging {
  grown = ramp(F64(age), 7.0, 17.0)
  legs = portraits.sum(portrait => portrait.body.legs) / F64(max(portraits.size, 1))
  Staging {
    half_pitch: Spacing(mix(46.0, 51.0, grown).to_int_clamped(1, 100)),
    rise: mix(76.0, 84.0, grown).to_int_clamped(),
    bench: (legs * 0.62 + mix(8.0, 0.0, grown)).to_int_clamped(),
    usual_legs: legs.to_int_clamped(),
  }
}
