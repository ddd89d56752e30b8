// The photographer's job: rows by height, then changes of seat until every face can be seen.
import ./fairness {
  Swap, exchanged, follows_register, has_just_enough_books, is_by_height, is_fair, is_in_turn,
  is_named, no_swap_helps, swap_helps, without_books,
}
import ./pairs { Pair }
import ./rows { line_up }
import ./seats { Staging, are_in_order, seats_for }
import ./sight {
  Figure, Place, covered_count, every_face_shows, hidden_count, is_covered, is_hidden, positions,
}

// `first_try` is where everyone was put before the photographer looked.
pub data Seating { places: List<Place>, swaps: List<Swap>, first_try: ProofOnly<List<Place>> }

pub fn arrange(figures: [Figure], staging: Staging, pairs: [Pair] = []) -> Seating {
  proved require figures.all_distinct(figure => figure.who)
  claim is_permutation(result.places.map(place => place.figure), figures)
  claim are_in_order(result.places.map(place => place.seat))
  claim every_face_shows(result.places)
  claim if pairs.is_empty() { result.first_try == by_height(figures, staging) }
  claim is_fair(result.first_try, result.swaps, result.places, pairs)
  claim terminates

  var places = if pairs.is_empty() {
    by_height(figures, staging)
  } else {
    in_pairs(figures, staging, pairs)
  }

  spec first_try = places
  swaps = change_seats(edit places)
  hand_out_books(edit places)
  Seating { places, swaps, first_try: proof_only(first_try) }
}

// The tallest go at the back. Each row then takes the order of the register, so that people stay
// near the same spot from one year to the next.
fn by_height(figures: [Figure], staging: Staging) -> List<Place> {
  claim is_permutation(result.map(place => place.figure), figures)
  claim are_in_order(result.map(place => place.seat))
  claim is_by_height(result) and follows_register(result)
  claim every place in result { place.books == 0 }

  seats = seats_for(figures.size, staging)
  tallest_first = figures.sorted_by(figure => -figure.height_mm)
  var places =
    List.filled_by(seats.size, at => Place { figure: tallest_first[at], seat: seats[at] })
  for a in 0..places.size {
    invariant is_permutation(places.map(place => place.figure), tallest_first)
    invariant is_by_height(places)
    invariant every done in 0..a {
      every later in done + 1..places.size { is_in_turn(places[done], places[later]) }
    }

    for b in a + 1..places.size {
      invariant is_permutation(places.map(place => place.figure), tallest_first)
      invariant is_by_height(places)
      invariant every done in 0..a {
        every later in done + 1..places.size { is_in_turn(places[done], places[later]) }
      }

      invariant every later in a + 1..b { is_in_turn(places[a], places[later]) }

      is_same_row = places[a].seat.row == places[b].seat.row
      if is_same_row and places[b].figure.who < places[a].figure.who {
        places = swapped(places, a, b)
      }
    }
  }

  places
}

fn in_pairs(figures: [Figure], staging: Staging, pairs: [Pair]) -> List<Place> {
  claim is_permutation(result.map(place => place.figure), figures)
  claim result.map(place => place.seat) == seats_for(figures.size, staging)
  claim every place in result { place.books == 0 }

  seats = seats_for(figures.size, staging)
  lined_up = line_up(figures, seats, pairs)
  List.filled_by(seats.size, at => Place { figure: lined_up[at], seat: seats[at] })
}

fn swapped(places: [Place], a: Int, b: Int) -> List<Place> {
  require 0 <= a < places.size and 0 <= b < places.size
  claim is_permutation(result.map(place => place.figure), places.map(place => place.figure))
  claim result.map(place => place.seat) == places.map(place => place.seat)
  claim result == exchanged(places, a, b)

  var changed = places.list()
  changed[a].figure = places[b].figure
  changed[b].figure = places[a].figure
  changed
}

// Each swap shows at least one more face, so this ends.
fn change_seats(edit places: List<Place>) -> List<Swap> {
  proved require places.all_distinct(place => place.figure.who)
  claim is_permutation(places.map(place => place.figure), (old places).map(place => place.figure))
  claim places.map(place => place.seat) == (old places).map(place => place.seat)
  claim places.map(place => place.books) == (old places).map(place => place.books)
  claim every at, place in places { place == (old places)[at] or is_named(result, place) }
  claim result.size <= covered_count(old places) - covered_count(places)
  claim if result.is_empty() { places == old places }
  claim no_swap_helps(places)

  var swaps = List<Swap>()
  while gentlest_swap(places) is some((a, b)) {
    decreases covered_count(places)

    changed = swapped(places, a, b)
    swaps.push(Swap {
      hidden: who_came_into_view(places, changed),
      first: places[a].figure.who,
      second: places[b].figure.who,
    })

    places = changed
  }

  swaps
}

// Finds the helpful swap that does the least to the order of height.
fn gentlest_swap(places: [Place]) -> (Int, Int)? {
  claim if result is some((a, b)) { 0 <= a < b < places.size and swap_helps(places, a, b) }
  claim if result is none { no_swap_helps(places) }

  hidden = hidden_count(places)
  if hidden == 0 { return none }
  var pairs = pairs_below(places.size)
  pairs.sort_by(((a, b)) => upheaval(places[a], places[b]))
  pairs.first_where(((a, b)) => hidden_count(swapped(places, a, b)) < hidden)
}

fn pairs_below(size: Size) -> List<(Int, Int)> {
  claim every (a, b) in result { 0 <= a < b < size }
  claim every b in 0..size {
    every a in 0..b { result.has((a, b)) }
  }

  var pairs = List<(Int, Int)>()
  for b in 0..size {
    for a in 0..b { pairs.push((a, b)) }
  }

  pairs
}

// Moving along a row costs least. Between rows, the two should be nearly of a height.
fn upheaval(a: Place, b: Place) -> (Int, Int) {
  rows = (a.seat.row - b.seat.row).abs()
  (
    rows,
    (if rows == 0 { a.seat.x - b.seat.x } else { a.figure.height_mm - b.figure.height_mm }).abs(),
  )
}

fn who_came_into_view(before: [Place], after: [Place]) -> Int {
  proved require before.all_distinct(place => place.figure.who)
  proved require covered_count(after) < covered_count(before)
  claim is_covered_in(before, result) and not is_covered_in(after, result)

  // Only a height or a distance that doesn't fit in an Int could stop it.
  claim never panics except [Place.y, Place.hides]

  still_hidden = hidden_people(after)
  were_hidden = hidden_people(before)
  prove any who in were_hidden { not still_hidden.has(who) } by {
    if were_hidden.all(who => still_hidden.has(who)) {
      pigeonhole(were_hidden, who => who, still_hidden)
    }
  }

  were_hidden.first_where(who => not still_hidden.has(who))
    else panic("fewer people are hidden than before")
}

spec fn is_covered_in(places: [Place], who: Int) -> Bool {
  any at, place in places {
    place.figure.who == who and is_covered(place, places[at + 1..])
  }
}

fn hidden_people(places: [Place]) -> List<Int> {
  claim every who: Int { result.has(who) == is_covered_in(places, who) }
  claim result.size == covered_count(places)
  claim if places.all_distinct(place => place.figure.who) { result.all_distinct(who => who) }

  positions(places.size).filter(at => is_hidden(places, at)).map(at => places[at].figure.who)
}

// This is the last resort. Raising somebody can only hide those behind, so it starts at the front.
fn hand_out_books(edit places: List<Place>) {
  proved require every place in places { place.books == 0 }
  claim every_face_shows(places)
  claim without_books(places) == old places
  claim every at in 0..places.size { has_just_enough_books(places[at], places[at + 1..]) }
  claim if every_face_shows(old places) { places == old places }
  claim places.map(place => place.figure) == (old places).map(place => place.figure)
  claim places.map(place => place.seat) == (old places).map(place => place.seat)

  for at in reverse 0..places.size {
    spec in_front = places[at + 1..]
    while is_hidden(places, at) {
      invariant places[at + 1..] == in_front
      decreases skyline(in_front) - places[at].hips() - places[at].figure.face.bottom

      places[at].books += 1
    }
  }
}

// Nobody reaches higher than this, so a face that's been raised above it is clear of them all.
spec fn skyline(places: [Place]) -> Int {
  claim every place in places {
    every column in place.figure.outline.columns { place.hips() + column.top <= result }
  }

  first = places.first() else return 0
  max(first.hips() + first.figure.outline.top, skyline(places[1..]))
}
