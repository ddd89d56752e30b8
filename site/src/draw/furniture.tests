// The books and the padlock are painted with a person, but aren't measured. So long as they stay
// within that person's outline, what's proved of the outline holds for them too.
import ../life/years { Age }
import ../readers { ink_of, is_within }
import ../rules/pupil { Nature }
import ../rules/ranges { Ranges, Span }
import ../rules/sight { Seat }
import ./portrait { Portrait }

type Pile = Int where 1 <= it <= 12

fn place_of(nature: Nature, age: Age, is_seated: Bool, pile: Pile) -> Place {
  seat = Seat { row: if is_seated { 0 } else { 1 }, x: 100, level: 50 }
  Place { figure: Portrait(nature, age).figure(0), seat, books: pile }
}

fn expect_out_of_the_way(place: Place) {
  for point in ink_of(books(place) + padlock(place)) {
    expect is_within(place.figure.outline, point)
    expect -point.y < F64(place.figure.face.bottom)
  }
}

test "books and a padlock are within their owner's outline, and below the face" (
  nature: Nature,
  age: Age,
  is_seated: Bool,
  pile: Pile,
) {
  set_time_limit(120s)
  expect_out_of_the_way(place_of(nature, age, is_seated, pile))
}

test "even the slightest child is as wide as a pile of books" {
  set_time_limit(120s)
  ranges = Ranges { face: Span { high: 0 }, height: Span { high: 0 }, curl: Span { high: 0 } }
  for seed in 0..100 {
    nature = Nature { seed: u32(seed), sex: if seed % 2 == 0 { :girl } else { :boy }, ranges }
    expect_out_of_the_way(place_of(nature, 7, true, 2))
  }
}

test "a pile of books reaches from the step to its owner's feet" (nature: Nature, pile: Pile) {
  set_time_limit(120s)
  place = place_of(nature, 30, false, pile)
  heights = books(place).flat_map(book => book.points).map(point => F64(place.y()) - point.y)
  expect books(place).size == pile
  expect heights.min() == 50.0 and heights.max() == F64(place.y() - place.figure.legs)
}
