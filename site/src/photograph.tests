import crc
import ./fixtures { chance_pairs, natures_of, photograph_of }
import ./life/years { Reunion }
import ./rules/class { Class, ClassSize }
import ./rules/ranges { Span }

test "rerolling one person leaves everyone else's drawing as it was" (luck: u32, age: Age) {
  set_time_limit(120s)
  var class = Class(5, 3)
  before = natures_of(class).map(nature => Portrait(nature, age))
  class.reroll([2], luck)
  after = natures_of(class).map(nature => Portrait(nature, age))
  expect after[..2] == before[..2] and after[3..] == before[3..]
}

test "each place gets the drawing of the person who was measured for it" {
  people = natures_of(Class(9, 5))
  photograph = Photograph(people, 30)
  for place in photograph.places {
    portrait = Portrait(people[place.figure.who], 30)
    expect place.figure == portrait.figure(place.figure.who)
    expect photograph.likenesses[place.figure.who].strokes
      == strokes(portrait.marks(place.is_seated()))
  }
}

// Counts the swaps, and the people on books, in 27 photographs.
fn troubles(size: ClassSize, mischief: Span) -> (Int, Int) {
  var swaps = 0, on_books = 0
  for luck in 0..3 {
    var class = Class(size, u32(luck))
    class.set_range(:mischief, mischief)
    for reunion in Reunion.all {
      photograph = photograph_of(class, reunion.age)
      swaps += photograph.swaps.size
      on_books += photograph.places.count(place => place.books > 0)
    }
  }

  (swaps, on_books)
}

test "in an ordinary class, seats are often changed and books are seldom needed" {
  set_time_limit(120s)
  (swaps, on_books) = troubles(24, Span {})
  expect swaps >= 15 and on_books < 27 * 24 / 100
}

test "even the largest and unruliest class mostly keeps its feet on the ground" {
  set_time_limit(120s)
  expect troubles(40, Span { low: 80, high: 100 }).1 < 27 * 40 / 10
}

test "the camera has room for every hat and balloon" (luck: u32, age: Age) {
  set_time_limit(120s)
  var class = Class(5, luck)
  class.set_range(:mischief, Span { low: 100, high: 100 })
  photograph = photograph_of(class, age)
  expect photograph.places.all(place => place.y() + place.figure.outline.top < photograph.frame.top)
}

// These answers come from the release before ties.
test "where there's no pair, everyone sits where they always have" {
  set_time_limit(120s)
  var seats = ""
  for age in 7..=80 {
    var class = Class(ClassSize(40 - (age - 7) % 37), u32(age))
    if age % 2 == 1 { class.set_range(:mischief, Span { low: 80, high: 100 }) }
    for place in photograph_of(class, age).places {
      seats.add("{place.figure.who} {place.seat.row} {place.seat.x} {place.y()}\n")
    }
  }

  expect crc.crc32(0, seats).hex(8) == "b023fdf3"
}

// README.md gives these figures.
test "four pairs in a class of 24 are seldom parted" {
  set_time_limit(300s)
  var parted = List<Int>()
  for luck in 0..100 {
    (people, pairs) = (natures_of(Class(24, u32(luck))), chance_pairs(24, 4, u32(luck)))
    for reunion in Reunion.all {
      places = Photograph(people, reunion.age, pairs: pairs).places
      parted.push(pairs.count(pair => not pair.is_together(places)))
    }
  }

  expect [parted.size, parted.count(it => it > 0), parted.sum()] == [900, 65, 77]
}
