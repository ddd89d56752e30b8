// Shares out the rows, when some people have to sit side by side.
import ./pairs { Pair }
import ./sight { Figure, Seat }

// A pair, or somebody who's in none. Its `people` are in the order of the register.
data Party { people: List<Int>, height_mm: Int }

// Returns those of the pairs that the rows have room for.
pub fn with_room(pairs: [Pair], seats: [Seat]) -> List<Pair> {
  pairs[..min(pairs.size, room_for_pairs(row_lengths(seats)))].list()
}

// Returns who is first put in each of the seats.
pub fn line_up(figures: [Figure], seats: [Seat], pairs: [Pair]) -> List<Figure> {
  claim is_permutation(result, figures)

  var waiting = parties_of(figures, with_room(pairs, seats)), order = List<Int>()
  lengths = row_lengths(seats)
  for at, length in lengths {
    row = fill_row(edit waiting, length, room_for_pairs(lengths[at + 1..]))
    order += row.sorted_by(party => party.people[0]).flat_map(party => party.people)
  }

  figures.sorted_by(figure => order.find(figure.who) else panic("everyone is in a party"))
}

// Returns them tallest first. A pair goes by the mean of its two heights.
fn parties_of(figures: [Figure], pairs: [Pair]) -> List<Party> {
  together = pairs.map(pair => party_of(figures.filter(it => pair.has(it.who))))
  alone = figures.filter(it => not pairs.any(pair => pair.has(it.who))).map(it => party_of([it]))
  (together + alone).sorted_by(party => (-party.height_mm, party.people[0]))
}

fn party_of(members: [Figure]) -> Party {
  Party {
    people: members.map(it => it.who).sorted(),
    height_mm: members.sum(it => it.height_mm) / members.size,
  }
}

// Takes the tallest parties that fit, so long as that leaves room for every pair that's waiting.
fn fill_row(edit waiting: List<Party>, length: Int, room_in_front: Int) -> List<Party> {
  var row = List<Party>(), free = length
  while free > 0 {
    decreases waiting.size

    pairs_waiting = waiting.count(party => party.people.size == 2)
    can_spare_a_seat = pairs_waiting <= (free - 1) / 2 + room_in_front
    next = waiting.find_where(it => if it.people.size == 2 { free >= 2 } else { can_spare_a_seat })
      else panic("there are no more pairs than the rows can hold")
    free -= waiting[next].people.size
    row.push(waiting.remove(next))
  }

  row
}

// Returns them from the back row to the front.
fn row_lengths(seats: [Seat]) -> List<Int> {
  var lengths = Map<Int, Int>()
  for seat in seats { lengths.get_or_insert(seat.row, 0) += 1 }
  lengths.values()
}

fn room_for_pairs(lengths: [Int]) -> Int { lengths.sum(length => length / 2) }
