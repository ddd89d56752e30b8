import ./fixtures { chance_pairs, photograph_of }
import ./life/pose { Glance }
import ./rules/class { Class }
import ./rules/ranges

// Returns the first class of four whose two in the front row glance in these ways.
fn class_where(first: Glance, second: Glance) -> (Photograph, List<Pupil>) {
  for luck in 0..2000 {
    class = Class(4, u32(luck))
    pupils = class.pupils
    glances = pupils.map(pupil => pose.pose_at(pupil.nature, :infants).glance)
    if not (glances.has(first) and glances.has(second)) { continue }
    photograph = photograph_of(class, 7)
    if photograph.caption[1].places.map(place => glances[place.figure.who]) == [first, second] {
      return (photograph, pupils)
    }
  }

  panic("there's no such class")
}

test "a glance names the neighbor on that side, and says if it's returned" {
  set_time_limit(120s)
  for (first, second, words) in [
    (Glance.right, Glance.camera, "glancing at"),
    (Glance.right, Glance.right, "glancing at"),
    (Glance.right, Glance.left, "exchanging a look with"),
  ] {
    (photograph, pupils) = class_where(first, second)
    [left, right] =
      photograph.caption[1].places.map(place => place.figure.who) else panic("two sit")
    expect whereabouts(photograph, pupils, left)
      .contains("Front row, seat 1, {words} {pupils[right].name}")
  }

  (photograph, pupils) = class_where(:left, :camera)
  who = photograph.caption[1].places[0].figure.who
  expect whereabouts(photograph, pupils, who).contains("looking for a way out")
}

test "there's a note for each swap and each pile of books, with the right names in it" {
  var class = Class(40, 1)
  class.set_range(:mischief, ranges.Span { low: 100, high: 100 })
  photograph = photograph_of(class, 7)
  raised = photograph.places.filter(place => place.books > 0)
  notes = seating_notes(photograph, class.pupils)
  expect photograph.swaps.size > 0 and raised.size > 0
  expect notes.size == photograph.swaps.size + raised.size
  for i, swap in photograph.swaps {
    expect [swap.hidden, swap.first, swap.second].all(
      who => notes[i].contains(class.pupils[who].name)
    )
  }

  first = raised[0]
  expect notes[photograph.swaps.size].starts_with(
    "{class.pupils[first.figure.who].name} is on {first.books} book"
  )
}

test "the note names just the pairs who are apart, and all four people in a pair's move" {
  set_time_limit(120s)
  var class = Class(40, 1)
  class.set_range(:mischief, ranges.Span { low: 100, high: 100 })
  pairs = chance_pairs(40, 15, 1)
  photograph = photograph_of(class, 7, pairs: pairs)
  notes = seating_notes(photograph, class.pupils)
  names = class.pupils.map(pupil => Text(pupil.name))
  lines = photograph.caption.map(line => line.places.map(it => names[it.figure.who]).join("+"))
  for pair in pairs {
    (one, other) = (names[pair.first], names[pair.second])
    expect notes.has("{one} and {other} were parted so that every face could be seen.")
      != lines.any(line => line.contains("{one}+{other}") or line.contains("{other}+{one}"))
  }

  expect notes.any(note => note.contains("were parted"))
  double = photograph.swaps.first_where(it => it.neighbors is not none) else panic("a pair moved")
  (a, b) = double.neighbors else panic("it has them")
  expect notes.has(
    "{names[double.first]} and {names[a]} changed seats with {names[double.second]} and {names[b]}, "
      + "so that {names[double.hidden]} could be seen."
  )
}
