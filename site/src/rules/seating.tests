import ./sight { Box, Column, Outline }

const staging = Staging { half_pitch: 50, rise: 70, bench: 50, usual_legs: 100 }

// A body with a head on it. A tall hat is wide enough to hide both of the faces behind it.
fn figure(who: Int, height_mm: Int, hat: Int = 0) -> Figure {
  outline: List<Column> = [
    Column { left: -45, right: 45, top: 80 },
    Column { left: -35, right: 35, top: 160 + hat },
  ]

  face = Box { left: -20, right: 20, bottom: 95, top: 125 }
  Figure { who, height_mm, legs: 100, face, outline: Frozen.of(Outline(outline)) }
}

fn order(seating: Seating) -> List<Int> { seating.places.map(place => place.figure.who) }

test "the tallest stand at the back, and each row follows the register" {
  seating = arrange(
    [figure(0, 1200), figure(1, 1300), figure(2, 1100), figure(3, 1400), figure(4, 1150)],
    staging,
  )
  expect order(seating) == [1, 3, 0, 2, 4]
  expect seating.swaps.is_empty() and seating.places.all(place => place.books == 0)
}

test "a tall hat is sent to the back, in exchange for the shortest person there" {
  seating = arrange(
    [figure(0, 1200, hat: 40), figure(1, 1300), figure(2, 1100), figure(3, 1400), figure(4, 1150)],
    staging,
  )

  expect order(seating) == [0, 3, 1, 2, 4]
  expect seating.swaps == [Swap { hidden: 1, first: 1, second: 0 }]
  expect seating.places.all(place => place.books == 0)
}

test "when everyone has a tall hat, the back row stands on just enough books" {
  seating = arrange(List.filled_by(5, who => figure(who, 1200, hat: 40)), staging)

  // The hats reach 250, and the mouths behind them begin at 215, so it takes five books of 8.
  expect seating.places.map(place => place.books) == [5, 5, 0, 0, 0]
  expect seating.swaps.is_empty()
}

test "nobody at all needs no seats" { expect arrange([], staging).places.is_empty() }
