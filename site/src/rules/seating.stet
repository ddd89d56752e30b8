// The photographer's job: rows by height, then changes of seat until every face can be seen.
import ./fairness {
  Swap, has_just_enough_books, is_by_height, is_fair, is_named, no_swap_helps, without_books,
}
import ./moves { Move, gentlest_move, moved }
import ./pairs { Pair }
import ./rows { line_up }
import ./seats { Staging, are_in_order, seats_for }
import ./sight { Figure, Place, covered_count, every_face_shows, is_covered, is_hidden, positions }

// `first_try` is where everyone was put before the photographer looked.
pub data Seating {
  places: List<Place>,
  swaps: List<Swap>,
  is_height_upset: Bool,
  first_try: ProofOnly<List<Place>>,
}

pub fn arrange(figures: [Figure], staging: Staging, pairs: [Pair] = []) -> Seating {
  proved require figures.all_distinct(figure => figure.who)
  claim is_permutation(result.places.map(place => place.figure), figures)
  claim are_in_order(result.places.map(place => place.seat))
  claim every_face_shows(result.places)
  claim result.first_try == line_up(figures, seats_for(figures.size, staging), pairs)
  claim is_fair(result.first_try, result.swaps, result.places, pairs)
  claim result.is_height_upset
    == (not is_by_height(result.first_try) and not is_by_height(result.places))
  claim terminates

  var places = line_up(figures, seats_for(figures.size, staging), pairs)
  spec first_try = places
  began_by_height = goes_by_height(places)
  swaps = change_seats(edit places, pairs)
  spec seated = places
  hand_out_books(edit places)
  prove if every_face_shows(first_try) { covered_count(first_try) == 0 and seated == first_try }
  is_height_upset = not began_by_height and not goes_by_height(places)
  Seating { places, swaps, is_height_upset, first_try: proof_only(first_try) }
}

fn goes_by_height(places: [Place]) -> Bool {
  claim result == is_by_height(places)

  not places.any(
    back => places.any(
      front => back.seat.row > front.seat.row and back.figure.height_mm < front.figure.height_mm
    )
  )
}

// Each swap shows at least one more face, so this ends.
fn change_seats(edit places: List<Place>, pairs: [Pair]) -> List<Swap> {
  proved require places.all_distinct(place => place.figure.who)
  claim is_permutation(places.map(place => place.figure), (old places).map(place => place.figure))
  claim places.map(place => place.seat) == (old places).map(place => place.seat)
  claim places.map(place => place.books) == (old places).map(place => place.books)
  claim every at, place in places { place == (old places)[at] or is_named(result, place) }
  claim result.size <= covered_count(old places) - covered_count(places)
  claim if result.is_empty() { places == old places }
  claim if pairs.is_empty() { result.all(swap => swap.neighbors is none) }
  claim no_swap_helps(places)

  var swaps = List<Swap>()
  while gentlest_move(places, pairs) is some(move) {
    decreases covered_count(places)

    changed = moved(places, move)
    swap = swap_for(places, move)
    swaps.push(swap)

    places = changed
  }

  swaps
}

fn swap_for(places: [Place], move: Move) -> Swap {
  proved require move.fits(places.size) and places.all_distinct(place => place.figure.who)
  proved require covered_count(moved(places, move)) < covered_count(places)
  claim every at, place in moved(places, move) {
    place == places[at] or result.names(place.figure.who)
  }

  claim (result.neighbors is none) == (move.neighbors is none)

  Swap {
    hidden: who_came_into_view(places, moved(places, move)),
    first: places[move.a].figure.who,
    second: places[move.b].figure.who,
    neighbors: if move.neighbors is some((c, d)) {
      (places[c].figure.who, places[d].figure.who)
    } else {
      none
    },
  }
}

fn who_came_into_view(before: [Place], after: [Place]) -> Int {
  proved require before.all_distinct(place => place.figure.who)
  proved require covered_count(after) < covered_count(before)
  claim is_covered_in(before, result) and not is_covered_in(after, result)

  // Only a height or a distance that doesn't fit in an Int could stop it.
  claim never panics except [Place.y, Place.hides]

  still_hidden = hidden_people(after)
  were_hidden = hidden_people(before)
  prove any who in were_hidden { not still_hidden.has(who) } by {
    if were_hidden.all(who => still_hidden.has(who)) {
      pigeonhole(were_hidden, who => who, still_hidden)
    }
  }

  were_hidden.first_where(who => not still_hidden.has(who))
    else panic("fewer people are hidden than before")
}

spec fn is_covered_in(places: [Place], who: Int) -> Bool {
  any at, place in places {
    place.figure.who == who and is_covered(place, places[at + 1..])
  }
}

fn hidden_people(places: [Place]) -> List<Int> {
  claim every who: Int { result.has(who) == is_covered_in(places, who) }
  claim result.size == covered_count(places)
  claim if places.all_distinct(place => place.figure.who) { result.all_distinct(who => who) }

  positions(places.size).filter(at => is_hidden(places, at)).map(at => places[at].figure.who)
}

// This is the last resort. Raising somebody can only hide those behind, so it starts at the front.
fn hand_out_books(edit places: List<Place>) {
  proved require every place in places { place.books == 0 }
  claim every_face_shows(places)
  claim without_books(places) == old places
  claim every at in 0..places.size { has_just_enough_books(places[at], places[at + 1..]) }
  claim if every_face_shows(old places) { places == old places }
  claim places.map(place => place.figure) == (old places).map(place => place.figure)
  claim places.map(place => place.seat) == (old places).map(place => place.seat)

  for at in reverse 0..places.size {
    spec in_front = places[at + 1..]
    while is_hidden(places, at) {
      invariant places[at + 1..] == in_front
      decreases skyline(in_front) - places[at].hips() - places[at].figure.face.bottom

      places[at].books += 1
    }
  }
}

// Nobody reaches higher than this, so a face that's been raised above it is clear of them all.
spec fn skyline(places: [Place]) -> Int {
  claim every place in places {
    every column in place.figure.outline.columns { place.hips() + column.top <= result }
  }

  first = places.first() else return 0
  max(first.hips() + first.figure.outline.top, skyline(places[1..]))
}
