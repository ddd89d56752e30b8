// The photographer's job: rows by height, then changes of seat until every face can be seen.
import ./fairness {
  Swap, exchanged, has_just_enough_books, is_by_height, is_fair, is_named, no_swap_helps,
  parts_a_pair, swap_helps, without_books,
}
import ./pairs { Pair }
import ./rows { line_up }
import ./seats { Staging, are_in_order, seats_for }
import ./sight {
  Figure, Place, covered_count, every_face_shows, hidden_count, is_covered, is_hidden, positions,
}

// `first_try` is where everyone was put before the photographer looked.
pub data Seating {
  places: List<Place>,
  swaps: List<Swap>,
  is_height_upset: Bool,
  first_try: ProofOnly<List<Place>>,
}

pub fn arrange(figures: [Figure], staging: Staging, pairs: [Pair] = []) -> Seating {
  proved require figures.all_distinct(figure => figure.who)
  claim is_permutation(result.places.map(place => place.figure), figures)
  claim are_in_order(result.places.map(place => place.seat))
  claim every_face_shows(result.places)
  claim result.first_try == line_up(figures, seats_for(figures.size, staging), pairs)
  claim is_fair(result.first_try, result.swaps, result.places, pairs)
  claim result.is_height_upset
    == (not is_by_height(result.first_try) and not is_by_height(result.places))
  claim terminates

  var places = line_up(figures, seats_for(figures.size, staging), pairs)
  spec first_try = places
  began_by_height = goes_by_height(places)
  swaps = change_seats(edit places, pairs)
  hand_out_books(edit places)
  is_height_upset = not began_by_height and not goes_by_height(places)
  Seating { places, swaps, is_height_upset, first_try: proof_only(first_try) }
}

fn goes_by_height(places: [Place]) -> Bool {
  claim result == is_by_height(places)

  not places.any(
    back => places.any(
      front => back.seat.row > front.seat.row and back.figure.height_mm < front.figure.height_mm
    )
  )
}

fn swapped(places: [Place], a: Int, b: Int) -> List<Place> {
  require 0 <= a < places.size and 0 <= b < places.size
  claim is_permutation(result.map(place => place.figure), places.map(place => place.figure))
  claim result.map(place => place.seat) == places.map(place => place.seat)
  claim result == exchanged(places, a, b)
  claim if places.all_distinct(it => it.figure.who) { result.all_distinct(it => it.figure.who) }

  var changed = places.list()
  changed[a].figure = places[b].figure
  changed[b].figure = places[a].figure
  changed
}

// Each swap shows at least one more face, so this ends.
fn change_seats(edit places: List<Place>, pairs: [Pair]) -> List<Swap> {
  proved require places.all_distinct(place => place.figure.who)
  claim is_permutation(places.map(place => place.figure), (old places).map(place => place.figure))
  claim places.map(place => place.seat) == (old places).map(place => place.seat)
  claim places.map(place => place.books) == (old places).map(place => place.books)
  claim every at, place in places { place == (old places)[at] or is_named(result, place) }
  claim result.size <= covered_count(old places) - covered_count(places)
  claim if result.is_empty() { places == old places }
  claim if pairs.is_empty() { result.all(swap => swap.neighbors is none) }
  claim no_swap_helps(places)

  var swaps = List<Swap>()
  while gentlest_move(places, pairs) is some(move) {
    decreases covered_count(places)

    changed = moved(places, move)
    swap = swap_for(places, move)
    swaps.push(swap)

    places = changed
  }

  swaps
}

// The people in seats `a` and `b` change places. For a pair to move as one, so do those in the two
// `neighbors`.
data Move { a: Int, b: Int, neighbors: (Int, Int)? = none }

spec fn Move.fits(self, size: Int) -> Bool {
  0 <= @a < @b < size
    and if @neighbors is some((c, d)) {
      0 <= c < d < size and c != @a and c != @b and d != @a and d != @b
    }
}

fn moved(places: [Place], move: Move) -> List<Place> {
  proved require move.fits(places.size)
  claim is_permutation(result.map(place => place.figure), places.map(place => place.figure))
  claim result.map(place => place.seat) == places.map(place => place.seat)
  claim result.map(place => place.books) == places.map(place => place.books)
  claim if move.neighbors is none { result == exchanged(places, move.a, move.b) }
  claim if places.all_distinct(it => it.figure.who) { result.all_distinct(it => it.figure.who) }

  once = swapped(places, move.a, move.b)
  if move.neighbors is some((c, d)) { swapped(once, c, d) } else { once }
}

fn swap_for(places: [Place], move: Move) -> Swap {
  proved require move.fits(places.size) and places.all_distinct(place => place.figure.who)
  proved require covered_count(moved(places, move)) < covered_count(places)
  claim every at, place in moved(places, move) {
    place == places[at] or result.names(place.figure.who)
  }

  claim (result.neighbors is none) == (move.neighbors is none)

  Swap {
    hidden: who_came_into_view(places, moved(places, move)),
    first: places[move.a].figure.who,
    second: places[move.b].figure.who,
    neighbors: if move.neighbors is some((c, d)) {
      (places[c].figure.who, places[d].figure.who)
    } else {
      none
    },
  }
}

// Finds the helpful move that parts the fewest pairs, and then does least to the order of height.
fn gentlest_move(places: [Place], pairs: [Pair]) -> Move? {
  claim if result is some(move) {
    move.fits(places.size) and covered_count(moved(places, move)) < covered_count(places)
  }

  claim if result is some(move) and pairs.is_empty() { move.neighbors is none }
  claim if result is none { no_swap_helps(places) }

  // A pair is only parted if every exchange that helps would part one.
  claim if result is some(move) and parts_a_pair(places, moved(places, move), pairs) {
    every b in 0..places.size {
      every a in 0..b {
        not swap_helps(places, a, b) or parts_a_pair(places, exchanged(places, a, b), pairs)
      }
    }
  }

  hidden = hidden_count(places)
  if hidden == 0 { return none }
  moves = moves_in_order(places, pairs)
  best = best_of(moves, places, pairs, hidden)

  prove every b in 0..places.size {
    every a in 0..b { is_no_better(places, pairs, best, a, b) }
  } by {
    prove moves.has(Move { a, b })
  }

  best
}

// If the move helps, then `best` parts no more pairs than it does.
spec fn is_as_good(best: Move?, move: Move, places: [Place], pairs: [Pair]) -> Bool {
  move.fits(places.size)
    and (covered_count(moved(places, move)) >= covered_count(places)
      or (best is some(it)
        and it.fits(places.size)
        and parted_count(places, moved(places, it), pairs)
          <= parted_count(places, moved(places, move), pairs)))
}

// If the exchange helps and parts no pair, then nor does `best`.
spec fn is_no_better(places: [Place], pairs: [Pair], best: Move?, a: Int, b: Int) -> Bool {
  0 <= a < b < places.size
    and (not swap_helps(places, a, b)
      or (best is some(it)
        and it.fits(places.size)
        and (parts_a_pair(places, exchanged(places, a, b), pairs)
          or not parts_a_pair(places, moved(places, it), pairs))))
}

// Returns the first of the helpful moves that part the fewest pairs.
fn best_of(moves: [Move], places: [Place], pairs: [Pair], hidden: Int) -> Move? {
  proved require every move in moves { move.fits(places.size) }
  proved require hidden == covered_count(places)
  claim if result is some(move) {
    moves.has(move) and covered_count(moved(places, move)) < hidden
  }

  claim every move in moves { is_as_good(result, move, places, pairs) }

  var best: Move? = none, fewest = 0
  for done, move in moves {
    invariant if best is some(it) {
      moves.has(it)
        and covered_count(moved(places, it)) < hidden
        and fewest == parted_count(places, moved(places, it), pairs)
    }

    invariant every tried in moves[..done] {
      covered_count(moved(places, tried)) >= hidden
        or (best is not none and fewest <= parted_count(places, moved(places, tried), pairs))
    }

    changed = moved(places, move)
    if hidden_count(changed) >= hidden { continue }
    parted = parted_count(places, changed, pairs)
    if parted == 0 { return move }
    if best is none or parted < fewest {
      best = move
      fewest = parted
    }
  }

  best
}

// Returns every move, beginning with those that do least to the order of height.
fn moves_in_order(places: [Place], pairs: [Pair]) -> List<Move> {
  claim every move in result {
    move.fits(places.size) and (move.neighbors is none or not pairs.is_empty())
  }

  claim every b in 0..places.size {
    every a in 0..b { result.has(Move { a, b }) }
  }

  singles = single_moves(places.size)
  var moves = singles + double_moves(singles, places, pairs)
  moves.sort_by(move => upheaval(places[move.a], places[move.b], move.neighbors is not none))
  moves
}

fn parted_count(before: [Place], after: [Place], pairs: [Pair]) -> Int {
  claim result >= 0 and (result != 0) == parts_a_pair(before, after, pairs)

  pairs.count(pair => pair.is_together(before) and not pair.is_together(after))
}

fn single_moves(size: Size) -> List<Move> {
  claim every move in result { move.fits(size) and move.neighbors is none }
  claim every b in 0..size {
    every a in 0..b { result.has(Move { a, b }) }
  }

  var moves = List<Move>()
  for b in 0..size {
    for a in 0..b { moves.push(Move { a, b }) }
  }

  moves
}

// Returns the moves in which a pair changes seats with two who are side by side, either way round.
fn double_moves(singles: [Move], places: [Place], pairs: [Pair]) -> List<Move> {
  proved require every move in singles { move.fits(places.size) }
  claim every move in result { move.fits(places.size) and not pairs.is_empty() }

  possible = singles.filter(
    it => it.a + 1 < it.b and has_neighbor(places, it.a) and has_neighbor(places, it.b)
  )
  wanted = possible.filter(
    it => pairs.any(
      pair => pair.is_together(places[it.a..it.a + 2]) or pair.is_together(places[it.b..it.b + 2])
    )
  )
  wanted.flat_map(it => [
    Move { a: it.a, b: it.b, neighbors: (it.a + 1, it.b + 1) },
    Move { a: it.a, b: it.b + 1, neighbors: (it.a + 1, it.b) },
  ])
}

fn has_neighbor(places: [Place], at: Int) -> Bool {
  at + 1 < places.size and places[at + 1].seat.row == places[at].seat.row
}

// Moving along a row costs least. Between rows, the two should be nearly of a height.
fn upheaval(a: Place, b: Place, is_double: Bool) -> (Int, Bool, Int) {
  rows = (a.seat.row - b.seat.row).abs()
  (
    rows,
    is_double,
    (if rows == 0 { a.seat.x - b.seat.x } else { a.figure.height_mm - b.figure.height_mm }).abs(),
  )
}

fn who_came_into_view(before: [Place], after: [Place]) -> Int {
  proved require before.all_distinct(place => place.figure.who)
  proved require covered_count(after) < covered_count(before)
  claim is_covered_in(before, result) and not is_covered_in(after, result)

  // Only a height or a distance that doesn't fit in an Int could stop it.
  claim never panics except [Place.y, Place.hides]

  still_hidden = hidden_people(after)
  were_hidden = hidden_people(before)
  prove any who in were_hidden { not still_hidden.has(who) } by {
    if were_hidden.all(who => still_hidden.has(who)) {
      pigeonhole(were_hidden, who => who, still_hidden)
    }
  }

  were_hidden.first_where(who => not still_hidden.has(who))
    else panic("fewer people are hidden than before")
}

spec fn is_covered_in(places: [Place], who: Int) -> Bool {
  any at, place in places {
    place.figure.who == who and is_covered(place, places[at + 1..])
  }
}

fn hidden_people(places: [Place]) -> List<Int> {
  claim every who: Int { result.has(who) == is_covered_in(places, who) }
  claim result.size == covered_count(places)
  claim if places.all_distinct(place => place.figure.who) { result.all_distinct(who => who) }

  positions(places.size).filter(at => is_hidden(places, at)).map(at => places[at].figure.who)
}

// This is the last resort. Raising somebody can only hide those behind, so it starts at the front.
fn hand_out_books(edit places: List<Place>) {
  proved require every place in places { place.books == 0 }
  claim every_face_shows(places)
  claim without_books(places) == old places
  claim every at in 0..places.size { has_just_enough_books(places[at], places[at + 1..]) }
  claim if every_face_shows(old places) { places == old places }
  claim places.map(place => place.figure) == (old places).map(place => place.figure)
  claim places.map(place => place.seat) == (old places).map(place => place.seat)

  for at in reverse 0..places.size {
    spec in_front = places[at + 1..]
    while is_hidden(places, at) {
      invariant places[at + 1..] == in_front
      decreases skyline(in_front) - places[at].hips() - places[at].figure.face.bottom

      places[at].books += 1
    }
  }
}

// Nobody reaches higher than this, so a face that's been raised above it is clear of them all.
spec fn skyline(places: [Place]) -> Int {
  claim every place in places {
    every column in place.figure.outline.columns { place.hips() + column.top <= result }
  }

  first = places.first() else return 0
  max(first.hips() + first.figure.outline.top, skyline(places[1..]))
}
