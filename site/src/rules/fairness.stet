// What the photographer may do. None of this runs: it's what the seating is proved against.
import ./pairs { Pair }
import ./sight { Figure, Place, covered_count, every_face_shows, is_covered }

// Somebody was in the way of `hidden`, so `first` and `second` changed seats. Each is a `who`.
// If a pair moved as one, the `neighbors` of those two changed seats as well. It's the record of a
// Move that was made, and the notes under the photograph are written from it.
pub data Swap { hidden: Int, first: Int, second: Int, neighbors: (Int, Int)? = none }

// People were put as in `first_try`, made these `swaps`, and were photographed in `places`.
pub spec fn is_fair(first_try: [Place], swaps: [Swap], places: [Place], pairs: [Pair]) -> Bool {
  seated = without_books(places)

  // The same people begin in the same seats, with no books. Those who are in no pair go by
  // height and by the register.
  is_permutation(places.map(place => place.figure), first_try.map(place => place.figure))
    and places.map(place => place.seat) == first_try.map(place => place.seat)
    and has_unpaired_in_order(first_try, pairs)
    and (every place in first_try { place.books == 0 })
    // If that hides nobody, it's the photograph.
    and (if every_face_shows(first_try) { places == first_try and swaps.is_empty() })
    // Nobody moves without a note, and there's at most one exchange for each face that's freed.
    and (every at, place in seated { place == first_try[at] or is_named(swaps, place) })
    and swaps.size <= covered_count(first_try) - covered_count(seated)
    and (if pairs.is_empty() { swaps.all(swap => swap.neighbors is none) })
    // Books are the last resort.
    and no_swap_helps(seated)
    and (every at, place in places { has_just_enough_books(place, places[at + 1..]) })
}

pub spec fn is_by_height(places: [Place]) -> Bool {
  every back in places {
    every front in places {
      back.seat.row <= front.seat.row or back.figure.height_mm >= front.figure.height_mm
    }
  }
}

pub spec fn is_paired(figure: Figure, pairs: [Pair]) -> Bool {
  any pair in pairs { pair.first == figure.who or pair.second == figure.who }
}

// Of any two who are in no pair, the one who's further back is no shorter, and two in one row are
// in the order of the register.
pub spec fn has_unpaired_in_order(places: [Place], pairs: [Pair]) -> Bool {
  every a, one in places {
    every b, other in places {
      is_paired(one.figure, pairs)
        or is_paired(other.figure, pairs)
        or ((one.seat.row <= other.seat.row or one.figure.height_mm >= other.figure.height_mm)
          and (a >= b or is_in_turn(one, other)))
    }
  }
}

spec fn is_in_turn(earlier: Place, later: Place) -> Bool {
  earlier.seat.row != later.seat.row or earlier.figure.who <= later.figure.who
}

// With no pairs, that's everyone.
pub proof fn orders_a_class_with_no_pairs(places: [Place]) {
  require has_unpaired_in_order(places, [])
  claim is_by_height(places)
  claim every earlier in 0..places.size {
    every later in earlier + 1..places.size { is_in_turn(places[earlier], places[later]) }
  }
}

pub spec fn is_named(swaps: [Swap], place: Place) -> Bool {
  any swap in swaps { swap.names(place.figure.who) }
}

pub spec fn Swap.names(self, who: Int) -> Bool {
  @first == who or @second == who or (@neighbors is some((a, b)) and (a == who or b == who))
}

pub spec fn exchanged(places: [Place], a: Int, b: Int) -> [Place] {
  require 0 <= a < places.size and 0 <= b < places.size

  places
    .with_item_at(a, Place { ..places[a], figure: places[b].figure })
    .with_item_at(b, Place { ..places[b], figure: places[a].figure })
}

pub spec fn swap_helps(places: [Place], a: Int, b: Int) -> Bool {
  require 0 <= a < places.size and 0 <= b < places.size

  covered_count(exchanged(places, a, b)) < covered_count(places)
}

// No two people could leave fewer faces hidden by changing seats.
pub spec fn no_swap_helps(places: [Place]) -> Bool {
  every b in 0..places.size {
    every a in 0..b { not swap_helps(places, a, b) }
  }
}

pub spec fn parts_a_pair(before: [Place], after: [Place], pairs: [Pair]) -> Bool {
  any pair in pairs {
    pair.is_side_by_side(before) and not pair.is_side_by_side(after)
  }
}

pub spec fn without_books(places: [Place]) -> [Place] {
  places.map(place => Place { ..place, books: 0 })
}

// They have no books, or with one fewer they'd be hidden.
pub spec fn has_just_enough_books(place: Place, in_front: [Place]) -> Bool {
  place.books == 0
    or (place.books > 0 and is_covered(Place { ..place, books: place.books - 1 }, in_front))
}
