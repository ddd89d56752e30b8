// The choice of one move, when somebody's face is hidden.
import ./fairness { exchanged, no_swap_helps, parts_a_pair, swap_helps }
import ./pairs { Pair }
import ./sight { Place, covered_count, hidden_count }

// The people in seats `a` and `b` change places. For a pair to move as one, so do those in the two
// `neighbors`. A Move names seats, so that many can be tried on one seating. The one that's made is
// put on record as a Swap, which names people, and so stays true when they move again.
pub data Move { a: Int, b: Int, neighbors: (Int, Int)? = none }

pub spec fn Move.fits(self, size: Int) -> Bool {
  0 <= @a < @b < size
    and if @neighbors is some((c, d)) {
      0 <= c < d < size and c != @a and c != @b and d != @a and d != @b
    }
}

pub fn moved(places: [Place], move: Move) -> List<Place> {
  proved require move.fits(places.size)
  claim is_permutation(result.map(place => place.figure), places.map(place => place.figure))
  claim result.map(place => place.seat) == places.map(place => place.seat)
  claim result.map(place => place.books) == places.map(place => place.books)
  claim if move.neighbors is none { result == exchanged(places, move.a, move.b) }
  claim if places.all_distinct(it => it.figure.who) { result.all_distinct(it => it.figure.who) }

  once = swapped(places, move.a, move.b)
  if move.neighbors is some((c, d)) { swapped(once, c, d) } else { once }
}

fn swapped(places: [Place], a: Int, b: Int) -> List<Place> {
  require 0 <= a < places.size and 0 <= b < places.size
  claim is_permutation(result.map(place => place.figure), places.map(place => place.figure))
  claim result.map(place => place.seat) == places.map(place => place.seat)
  claim result == exchanged(places, a, b)
  claim if places.all_distinct(it => it.figure.who) { result.all_distinct(it => it.figure.who) }

  var changed = places.list()
  changed[a].figure = places[b].figure
  changed[b].figure = places[a].figure
  changed
}

// Finds the helpful move that parts the fewest pairs, and then does least to the order of height.
pub fn gentlest_move(places: [Place], pairs: [Pair]) -> Move? {
  claim if result is some(move) {
    move.fits(places.size) and covered_count(moved(places, move)) < covered_count(places)
  }

  claim if result is some(move) and pairs.is_empty() { move.neighbors is none }
  claim if result is none { no_swap_helps(places) }

  // A pair is only parted if every exchange that helps would part one.
  claim if result is some(move) and parts_a_pair(places, moved(places, move), pairs) {
    every b in 0..places.size {
      every a in 0..b {
        not swap_helps(places, a, b) or parts_a_pair(places, exchanged(places, a, b), pairs)
      }
    }
  }

  hidden = hidden_count(places)
  if hidden == 0 { return none }
  moves = moves_in_order(places, pairs)
  best = best_of(moves, places, pairs, hidden)

  prove every b in 0..places.size {
    every a in 0..b { is_as_good(best, Move { a, b }, places, pairs) }
  } by {
    prove moves.has(Move { a, b })
  }

  best
}

// Returns the first of the helpful moves that part the fewest pairs.
fn best_of(moves: [Move], places: [Place], pairs: [Pair], hidden: Int) -> Move? {
  proved require every move in moves { move.fits(places.size) }
  proved require hidden == covered_count(places)
  claim if result is some(move) {
    moves.has(move) and covered_count(moved(places, move)) < hidden
  }

  claim every move in moves { is_as_good(result, move, places, pairs) }

  var best: Move? = none, fewest = 0
  for done, move in moves {
    invariant if best is some(it) {
      moves.has(it)
        and covered_count(moved(places, it)) < hidden
        and fewest == parted_count(places, moved(places, it), pairs)
    }

    invariant every tried in moves[..done] {
      covered_count(moved(places, tried)) >= hidden
        or (best is not none and fewest <= parted_count(places, moved(places, tried), pairs))
    }

    changed = moved(places, move)
    if hidden_count(changed) >= hidden { continue }
    parted = parted_count(places, changed, pairs)
    if parted == 0 { return move }
    if best is none or parted < fewest {
      best = move
      fewest = parted
    }
  }

  best
}

// If the move helps, then `best` parts no more pairs than it does.
spec fn is_as_good(best: Move?, move: Move, places: [Place], pairs: [Pair]) -> Bool {
  move.fits(places.size)
    and (covered_count(moved(places, move)) >= covered_count(places)
      or (best is some(it)
        and it.fits(places.size)
        and parted_count(places, moved(places, it), pairs)
          <= parted_count(places, moved(places, move), pairs)))
}

fn parted_count(before: [Place], after: [Place], pairs: [Pair]) -> Int {
  claim result >= 0 and (result != 0) == parts_a_pair(before, after, pairs)

  pairs.count(pair => pair.is_together(before) and not pair.is_together(after))
}

// Returns every move, beginning with those that do least to the order of height.
fn moves_in_order(places: [Place], pairs: [Pair]) -> List<Move> {
  claim every move in result {
    move.fits(places.size) and (move.neighbors is none or not pairs.is_empty())
  }

  claim every b in 0..places.size {
    every a in 0..b { result.has(Move { a, b }) }
  }

  singles = single_moves(places.size)
  var moves = singles + double_moves(singles, places, pairs)
  moves.sort_by(move => upheaval(places[move.a], places[move.b], move.neighbors is not none))
  moves
}

fn single_moves(size: Size) -> List<Move> {
  claim every move in result { move.fits(size) and move.neighbors is none }
  claim every b in 0..size {
    every a in 0..b { result.has(Move { a, b }) }
  }

  var moves = List<Move>()
  for b in 0..size {
    for a in 0..b { moves.push(Move { a, b }) }
  }

  moves
}

// Returns the moves in which a pair changes seats with two who are side by side, either way round.
fn double_moves(singles: [Move], places: [Place], pairs: [Pair]) -> List<Move> {
  proved require every move in singles { move.fits(places.size) }
  claim every move in result { move.fits(places.size) and not pairs.is_empty() }

  possible = singles.filter(
    it => it.a + 1 < it.b and has_neighbor(places, it.a) and has_neighbor(places, it.b)
  )
  wanted = possible.filter(
    it => pairs.any(
      pair => pair.is_together(places[it.a..it.a + 2]) or pair.is_together(places[it.b..it.b + 2])
    )
  )
  wanted.flat_map(it => [
    Move { a: it.a, b: it.b, neighbors: (it.a + 1, it.b + 1) },
    Move { a: it.a, b: it.b + 1, neighbors: (it.a + 1, it.b) },
  ])
}

fn has_neighbor(places: [Place], at: Int) -> Bool {
  at + 1 < places.size and places[at + 1].seat.row == places[at].seat.row
}

// Moving along a row costs least. Between rows, the two should be nearly of a height.
fn upheaval(a: Place, b: Place, is_double: Bool) -> (Int, Bool, Int) {
  rows = (a.seat.row - b.seat.row).abs()
  (
    rows,
    is_double,
    (if rows == 0 { a.seat.x - b.seat.x } else { a.figure.height_mm - b.figure.height_mm }).abs(),
  )
}
