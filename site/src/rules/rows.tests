import crc
import random
import ../fixtures { chance_pairs }
import ./seats { Staging, seats_for }
import ./sight { Box, Outline }

fn lined_up(heights: [Int], pairs: [Pair]) -> List<Place> {
  face = Box { left: 0, right: 0, bottom: 0, top: 0 }
  figures = List.filled_by(heights.size, who => Figure {
    who,
    height_mm: heights[who],
    legs: 100,
    face,
    outline: Frozen.of(Outline([])),
  })

  seats = seats_for(figures.size, Staging { half_pitch: 50, rise: 70, bench: 50, usual_legs: 100 })
  line_up(figures, seats, pairs)
}

test "the tallest and the shortest meet in the middle row" {
  places = lined_up(List.filled_by(15, who => 1500 - who), [Pair { first: 14, second: 0 }])
  expect places.map(it => it.figure.who) == [1, 2, 3, 4, 0, 14, 5, 6, 7, 8, 9, 10, 11, 12, 13]
}

type Heights = List<u8> where 4 <= it.size <= 40
type PairCount = Int where 1 <= it <= 20

fn expect_well_seated(heights: [Int], pairs: [Pair]) {
  places = lined_up(heights, pairs)
  room = [0, 1, 2, 3].sum(row => places.count(it => it.seat.row == row) / 2)
  for at, pair in pairs { expect pair.is_together(places) == (at < room) }
  alone = places.filter(it => not pairs.any(pair => pair.has(it.figure.who)))
  for at, earlier in alone {
    for later in alone[at + 1..] {
      if earlier.seat.row == later.seat.row {
        expect earlier.figure.who < later.figure.who
      } else {
        expect earlier.figure.height_mm >= later.figure.height_mm
      }
    }
  }
}

test "the rows hold all the pairs that they can, and the rest go by height and the register" (
  heights: Heights,
  wanted: PairCount,
  luck: u32,
) {
  expect_well_seated(heights.map(it => Int(it)), chance_pairs(heights.size, wanted, luck))
}

test "the rows hold all the pairs that they can at every size, when many are of a height" {
  size = Size(each(4..=40))
  expect_well_seated(List.filled_by(size, who => who % 3), chance_pairs(size, 20, 1))
}

test "a lone pair's row is one of their own two, or between them" (heights: Heights, luck: u32) {
  apart = List.filled_by(heights.size, who => Int(heights[who]) * 100 + 2 * who)
  pair = chance_pairs(apart.size, 1, luck)[0]
  [own, shared] = [lined_up(apart, []), lined_up(apart, [pair])].map(
    places => places.filter(it => pair.has(it.figure.who)).map(it => it.seat.row)
  ) else panic("there are two")
  expect own[1] <= shared[0] <= own[0]
}

// This answer comes from the release that brought in ties.
test "with pairs, everyone is first put where they always have been" {
  var seats = "", rng = random.new(1)
  for size in 4..=40 {
    for wanted in 1..=size / 2 {
      heights = List.filled_by(size, _ => rng.below(size))
      places = lined_up(heights, chance_pairs(size, wanted, u32(wanted)))
      seats.add("{places.map(it => "{it.figure.who}").join(" ")}\n")
    }
  }

  expect crc.crc32(0, seats).hex(8) == "90e0e3a3"
}
