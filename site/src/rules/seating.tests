import ../fixtures { chance_pairs }
import ./sight { Box, Column, Outline, hidden_count }

const staging = Staging { half_pitch: 50, rise: 70, bench: 50, usual_legs: 100 }

// A body with a head on it. A tall hat is wide enough to hide both of the faces behind it.
fn figure(who: Int, height_mm: Int, hat: Int = 0) -> Figure {
  outline: List<Column> = [
    Column { left: -45, right: 45, top: 80 },
    Column { left: -35, right: 35, top: 160 + hat },
  ]

  face = Box { left: -20, right: 20, bottom: 95, top: 125 }
  Figure { who, height_mm, legs: 100, face, outline: Frozen.of(Outline(outline)) }
}

fn order(seating: Seating) -> List<Int> { seating.places.map(place => place.figure.who) }

test "the tallest stand at the back, and each row follows the register" {
  seating = arrange(
    [figure(0, 1200), figure(1, 1300), figure(2, 1100), figure(3, 1400), figure(4, 1150)],
    staging,
  )
  expect order(seating) == [1, 3, 0, 2, 4]
  expect seating.swaps.is_empty() and seating.places.all(place => place.books == 0)
}

test "a tall hat is sent to the back, in exchange for the shortest person there" {
  seating = arrange(
    [figure(0, 1200, hat: 40), figure(1, 1300), figure(2, 1100), figure(3, 1400), figure(4, 1150)],
    staging,
  )

  expect order(seating) == [0, 3, 1, 2, 4]
  expect seating.swaps == [Swap { hidden: 1, first: 1, second: 0 }]
  expect seating.places.all(place => place.books == 0)
}

test "when everyone has a tall hat, the back row stands on just enough books" {
  seating = arrange(List.filled_by(5, who => figure(who, 1200, hat: 40)), staging)

  // The hats reach 250, and the mouths behind them begin at 215, so it takes five books of 8.
  expect seating.places.map(place => place.books) == [5, 5, 0, 0, 0]
  expect seating.swaps.is_empty()
}

test "nobody at all needs no seats" { expect arrange([], staging).places.is_empty() }

// With so few heights and hats, there are many ties, and somebody is usually hidden.
table Hat | height: Int {
  bare    | 0
  cap     | 12
  topper  | 40
  steeple | 300
}

type Build = Int where 0 <= it <= 3
type Builds = List<Build> where it.size <= 40
type Crowd = List<(Build, Hat)> where it.size <= 16

// The people in the two seats change places.
fn swapped(places: [Place], a: Int, b: Int) -> List<Place> {
  var changed = places.list()
  changed[a].figure = places[b].figure
  changed[b].figure = places[a].figure
  changed
}

fn position_of(places: [Place], who: Int) -> Int {
  places.find_where(place => place.figure.who == who) else panic("everyone has a place")
}

// A plain model of the first seating, where there are no pairs.
fn by_height(figures: [Figure]) -> List<Place> {
  seats = seats_for(figures.size, staging)
  tallest_first = figures.sorted_by(figure => -figure.height_mm)
  in_turn = positions(seats.size).sorted_by(at => (-seats[at].row, tallest_first[at].who))
  List.filled_by(seats.size, at => Place { figure: tallest_first[in_turn[at]], seat: seats[at] })
}

test "with no pairs, the first seating goes by height, and among equals by the register" (
  heights: Builds,
) {
  figures = List.filled_by(heights.size, who => figure(who, 1200 + heights[who]))
  expect line_up(figures, seats_for(figures.size, staging), []) == by_height(figures)
}

test "the notes retell the changes of seat, each made within a row if it could be" (crowd: Crowd) {
  figures =
    List.filled_by(crowd.size, who => figure(who, 1200 + crowd[who].0, hat: crowd[who].1.height))
  seating = arrange(figures, staging)
  var places = by_height(figures)
  for swap in seating.swaps {
    (a, b) = (position_of(places, swap.first), position_of(places, swap.second))
    changed = swapped(places, a, b)
    expect is_hidden(places, position_of(places, swap.hidden))
    expect not is_hidden(changed, position_of(changed, swap.hidden))
    expect places[a].seat.row == places[b].seat.row or not can_mend_within_a_row(places)
    places = changed
  }

  expect places.map(place => place.figure.who) == order(seating)
}

fn can_mend_within_a_row(places: [Place]) -> Bool {
  for a, first in places {
    for b, second in places {
      if first.seat.row == second.seat.row
          and hidden_count(swapped(places, a, b)) < hidden_count(places) {
        return true
      }
    }
  }

  false
}

test "a tall hat is moved along its row before it's sent to the back" {
  figures = List.filled_by(6, who => figure(who, 1200 + who, hat: if who == 0 { 40 } else { 0 }))
  seating = arrange(figures, staging)

  // It hides 3 and 4 from the left of the front row, and only 5 from the right.
  expect seating.swaps
    == [Swap { hidden: 3, first: 0, second: 2 }, Swap { hidden: 5, first: 3, second: 0 }]
  expect order(seating) == [0, 4, 5, 2, 1, 3]
}

fn with_seats_changed(places: [Place], one: Int, other: Int) -> List<Place> {
  swapped(places, position_of(places, one), position_of(places, other))
}

fn are_neighbors(places: [Place], pair: Pair) -> Bool {
  (a, b) = (places[position_of(places, pair.first)], places[position_of(places, pair.second)])
  a.seat.row == b.seat.row and (a.seat.x - b.seat.x).abs() == 2 * staging.half_pitch
}

fn keeps_pairs(before: [Place], after: [Place], pairs: [Pair]) -> Bool {
  pairs.all(pair => are_neighbors(after, pair) or not are_neighbors(before, pair))
}

test "the notes retell the moves of pairs too, and none is parted needlessly" (
  crowd: Crowd,
  luck: u32,
) {
  set_time_limit(120s)
  figures =
    List.filled_by(crowd.size, who => figure(who, 1200 + crowd[who].0, hat: crowd[who].1.height))
  pairs = chance_pairs(crowd.size, 3, luck)
  seating = arrange(figures, staging, pairs: pairs)
  var places = line_up(figures, seats_for(figures.size, staging), pairs)
  for swap in seating.swaps {
    var changed = with_seats_changed(places, swap.first, swap.second)
    if swap.neighbors is some((one, other)) { changed = with_seats_changed(changed, one, other) }
    expect is_hidden(places, position_of(places, swap.hidden))
    expect not is_hidden(changed, position_of(changed, swap.hidden))
    if not keeps_pairs(places, changed, pairs) {
      for b in 0..places.size {
        for a in 0..b {
          instead = swapped(places, a, b)
          expect hidden_count(instead) >= hidden_count(places)
            or not keeps_pairs(places, instead, pairs)
        }
      }
    }

    places = changed
  }

  expect places.map(place => place.figure.who) == order(seating)
}

test "a tall hat takes its partner to the back" {
  figures = List.filled_by(5, who => figure(who, 1200 + who, hat: if who == 0 { 40 } else { 0 }))
  seating = arrange(figures, staging, pairs: [Pair { first: 0, second: 1 }])
  expect order(seating)[..2].sorted() == [0, 1] and seating.places.all(place => place.books == 0)
}

test "pairs are parted before anyone is put on books" {
  figures = List.filled_by(4, who => figure(who, 1200 + who, hat: 40 * (who % 2)))
  pairs = [Pair { first: 0, second: 1 }, Pair { first: 2, second: 3 }]
  seating = arrange(figures, staging, pairs: pairs)
  expect order(seating)[..2].sorted() == [1, 3] and seating.places.all(place => place.books == 0)
}
