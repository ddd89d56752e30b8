// Shares out the rows. The tallest go at the back, and a pair sits side by side. Each row then
// takes the order of the register, so that people stay near the same spot from year to year.
import ./fairness { has_unpaired_in_order, is_paired }
import ./pairs { Pair }
import ./seats { are_in_order }
import ./sight { Figure, Place, Seat }

// A pair, or somebody who's in none. Its `people` are in the order of the register.
data Party { people: List<Figure>, height_mm: Int } where 1 <= people.size <= 2

// Returns those of the pairs that the rows have room for.
pub fn with_room(pairs: [Pair], seats: [Seat]) -> List<Pair> {
  pairs[..min(pairs.size, room_for_pairs(seats))].list()
}

// Returns everyone in their first seat. It fills a row at a time, from the back.
pub fn line_up(figures: [Figure], seats: [Seat], pairs: [Pair]) -> List<Place> {
  proved require seats.size == figures.size and are_in_order(seats)
  claim is_permutation(result.map(place => place.figure), figures)
  claim result.map(place => place.seat) == seats
  claim every place in result { place.books == 0 }
  claim has_unpaired_in_order(result, pairs)

  var waiting = parties_of(figures, with_room(pairs, seats)), places = List<Place>()
  while places.size < seats.size {
    decreases seats.size - places.size
    invariant is_permutation(places.map(place => place.figure) + people_of(waiting), figures)
    invariant is_tallest_first(waiting) and every party in waiting { party.is_true_to(pairs) }
    invariant has_unpaired_in_order(places, pairs)

    // Whole rows have been filled, and nobody unpaired in them is shorter than one who's waiting.
    invariant every place in places {
      every seat in seats[places.size..] { place.seat.row > seat.row }
    }

    invariant every place in places {
      every party in waiting {
        is_paired(place.figure, pairs)
          or party.people.size == 2
          or place.figure.height_mm >= party.height_mm
      }
    }

    empty = seats[places.size..]
    length = empty.find_where(seat => seat.row != empty[0].row) else empty.size
    spec were_waiting = waiting
    parties = fill_row(edit waiting, length, room_for_pairs(empty[length..]))
    people = in_register_order(parties)
    filled = List.filled_by(length, at => Place { figure: people[at], seat: empty[at] })
    proof keeps_people(parties + waiting, were_waiting)
    prove filled.map(place => place.figure) == people
    prove every place in filled {
      any party in parties { party.people.has(place.figure) }
    }

    prove every figure in people { is_paired(figure, pairs) or not has_company(figure, parties) }
    places += filled
  }

  places
}

spec fn people_of(parties: [Party]) -> [Figure] { parties.flat_map(party => party.people) }

spec fn is_tallest_first(parties: [Party]) -> Bool {
  every later in 0..parties.size {
    every earlier in 0..later { parties[earlier].height_mm >= parties[later].height_mm }
  }
}

// Whoever is in none of the pairs is on their own, and goes by their own height.
spec fn Party.is_true_to(self, pairs: [Pair]) -> Bool {
  every figure in @people {
    is_paired(figure, pairs) or (@people.size == 1 and @height_mm == figure.height_mm)
  }
}

// Returns them tallest first. A pair goes by the mean of its two heights.
fn parties_of(figures: [Figure], pairs: [Pair]) -> List<Party> {
  claim is_permutation(people_of(result), figures)
  claim is_tallest_first(result) and every party in result { party.is_true_to(pairs) }

  var parties = List<Party>(), alone = figures.list()
  for pair in pairs {
    invariant is_permutation(people_of(parties) + alone, figures)
    invariant every party in parties { party.is_true_to(pairs) }

    proof permutation_partition(alone, it => pair.has(it.who), it => not pair.has(it.who))
    parties.push(party_of(alone.filter(it => pair.has(it.who))))
    alone.retain(it => not pair.has(it.who))
  }

  for done, figure in alone {
    invariant is_permutation(people_of(parties) + alone[done..], figures)
    invariant every party in parties { party.is_true_to(pairs) }

    parties.push(party_of([figure]))
  }

  spec unsorted = parties
  parties.sort_by(party => (-party.height_mm, party.people[0].who))
  proof keeps_people(parties, unsorted)
  parties
}

fn party_of(members: [Figure]) -> Party {
  Party {
    people: members.sorted_by(it => it.who),
    height_mm: members.sum(it => it.height_mm) / members.size,
  }
}

// A pair goes at the place of whichever of the two is first on the register.
fn in_register_order(parties: [Party]) -> List<Figure> {
  claim is_permutation(result, people_of(parties))
  claim every later in 0..result.size {
    every earlier in 0..later {
      has_company(result[earlier], parties)
        or has_company(result[later], parties)
        or result[earlier].who <= result[later].who
    }
  }

  row = parties.sorted_by(party => party.people[0].who)
  proof keeps_people(row, parties)
  var people = List<Figure>()
  for done, party in row {
    invariant people == people_of(row[..done])
    invariant every figure in people {
      every next in row[done..] {
        has_company(figure, parties) or figure.who <= next.people[0].who
      }
    }

    people += party.people
  }

  people
}

spec fn has_company(figure: Figure, parties: [Party]) -> Bool {
  any party in parties { party.people.size == 2 and party.people.has(figure) }
}

// Takes the tallest parties that fit, so long as that leaves room for every pair that's waiting.
fn fill_row(edit waiting: List<Party>, length: Int, room_in_front: Int) -> List<Party> {
  proved require is_tallest_first(waiting) and length >= 0
  claim is_permutation(result + waiting, old waiting) and is_tallest_first(waiting)
  claim people_of(result).size == length
  claim every taken in result {
    every left in waiting {
      taken.people.size == 2 or left.people.size == 2 or taken.height_mm >= left.height_mm
    }
  }

  var row = List<Party>(), free = length
  while free > 0 {
    decreases waiting.size
    invariant free >= 0 and people_of(row).size == length - free

    pairs_waiting = waiting.count(party => party.people.size == 2)
    can_spare_a_seat = pairs_waiting <= (free - 1) / 2 + room_in_front
    next = waiting.find_where(it => if it.people.size == 2 { free >= 2 } else { can_spare_a_seat })
      else panic("there are no more pairs than the rows can hold")
    free -= waiting[next].people.size
    row.push(waiting.remove(next))
  }

  row
}

fn room_for_pairs(seats: [Seat]) -> Int {
  var lengths = Map<Int, Int>()
  for seat in seats { lengths.get_or_insert(seat.row, 0) += 1 }
  lengths.values().sum(length => length / 2)
}

proof fn keeps_people(parties: [Party], reordered: [Party]) {
  require is_permutation(parties, reordered)
  claim is_permutation(people_of(parties), people_of(reordered))

  prove every figure: Figure {
    people_of(parties).count_of(figure) == people_of(reordered).count_of(figure)
  } by {
    // Each count is a sum over the parties, and a sum is the same in any order.
    counts_by_party(parties, figure)
    counts_by_party(reordered, figure)
    permutation_sum(parties, reordered, party => party.people.count_of(figure))
  }
}

proof fn counts_by_party(parties: [Party], figure: Figure) {
  claim people_of(parties).count_of(figure) == parties.sum(party => party.people.count_of(figure))
}
