// The classes, ties and saves that the tests of several subjects start from.
import json
import random
import ./life/years { Age }
import ./photograph { Photograph }
import ./rules/class { Class, ClassSize }
import ./rules/pairs { Pair }
import ./rules/pupil { Name, Nature, Pupil }
import ./rules/ranges { Ranges, Span }
import ./rules/ties { Kind, Tie }
import ./yearbook { Yearbook }

pub fn class_of_four() -> Class { Class(4, 1) }

pub fn book_of_four() -> Yearbook { Yearbook { class: class_of_four() } }

// Returns a class with so many hats and balloons that, at seven, some change seats and some need
// books. Some are locked, and others have left, so a pupil's id isn't their position.
pub fn unruly_book(size: ClassSize, luck: u32) -> Yearbook {
  var unruly = Class(size, luck)
  unruly.set_range(:mischief, Span { low: 100, high: 100 })
  for id in 1..size by 3 { unruly.set_locked(id, true) }
  unruly.resize(4, luck)
  unruly.resize(size, luck)
  Yearbook { class: unruly }
}

pub fn natures_of(class: Class) -> List<Nature> { class.pupils.map(pupil => pupil.nature) }

pub fn photograph_of(class: Class, age: Age, pairs: [Pair] = []) -> Photograph {
  Photograph(natures_of(class), age, pairs: pairs)
}

// These are the ids of some of the first class.
pub const barnaby = 4
pub const enid = 6
pub const ned = 8
pub const wilf = 9
pub const pearl = 10
pub const margot = 18
pub const zora = 23

pub fn tie(kind: Kind, first: Int, second: Int, from: Age, to: Age) -> Tie {
  Tie { kind, first, second, from, to }
}

pub const marriage = tie(:married, wilf, margot, 25, 49)

pub fn first_class_with(ties: [Tie]) -> Class {
  var tied = Class(24, 821)
  for it in ties {
    tied.add_tie(it) catch _ { panic("they break no rule") }
  }

  tied
}

// Pairs off that many couples, or as many as there can be.
pub fn chance_pairs(people: Size, wanted: Size, luck: u32) -> List<Pair> {
  var order = List.filled_by(people, who => who), rng = random.new(luck)
  rng.shuffle(edit order)
  List.filled_by(min(wanted, people / 2), at => Pair {
    first: order[2 * at],
    second: order[2 * at + 1],
  })
}

// Returns what would be saved for a class of this size, even if there can be no such class.
pub fn saved_class_of(size: Size) -> Text {
  pupils = List.filled_by(size, id => Pupil {
    id,
    name: Name("Pupil {id}"),
    nature: Nature { seed: 1, sex: :girl },
  })

  "\{\"pupils\":{json.encode(pupils)},\"next_id\":{size}}"
}

// Returns a class that the page would never make, with ids at the very ends of their range.
pub fn odd_file(natures: [Nature], names: [Text], ranges: Ranges = Ranges {}) -> Text {
  pupils = List.filled_by(names.size, at => Pupil {
    id: if at % 2 == 0 { Int.min_value() + at } else { Int.max_value() - at },
    name: Name(names[at]),
    nature: natures[at % natures.size],
  })

  class = "\"pupils\":{json.encode(pupils)},\"ranges\":{json.encode(ranges)}"
  "\{\"class\":\{{class},\"next_id\":{Int.max_value()}},\"first_year\":9999}"
}

// The first class's file and its cast list, from the release before each had a story of their own.
pub const file_with_repeats: [u8] = embed "golden/class_with_repeats.json"
pub const cast_with_repeats: [u8] = embed "golden/cast_with_repeats.txt"
