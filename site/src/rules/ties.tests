import ../fixtures { class_of_four, first_class_with, margot, marriage, ned, pearl, tie, wilf }
import ./class { Class }

fn locked(of: Class) -> List<Int> { of.pupils.filter(it => it.is_locked).map(it => it.id) }

test "a tie that breaks a rule is refused, and changes nothing" {
  var tied = first_class_with([marriage])
  expect tied.add_tie(tie(:married, wilf, pearl, 49, 60)) fails TieRefusal.clash(_)
  expect tied.add_tie(tie(:married, ned, margot, 18, 25)) fails TieRefusal.clash(_)
  expect tied.add_tie(tie(:married, margot, wilf, 30, 35)) fails TieRefusal.clash(_)
  expect tied.add_tie(tie(:married, pearl, ned, 17, 30)) fails TieRefusal.too_young
  expect tied.add_tie(tie(:rivals, pearl, ned, 40, 30)) fails TieRefusal.backward
  expect tied.add_tie(tie(:rivals, ned, ned, 7, 8)) fails TieRefusal.not_two_classmates
  expect tied.add_tie(tie(:rivals, ned, 24, 7, 8)) fails TieRefusal.not_two_classmates
  expect tied == first_class_with([marriage]) and locked(tied) == [wilf, margot]
}

test "a tie that's changed may overlap what it was, but no other" {
  second = tie(:married, wilf, pearl, 50, 80)
  var tied = first_class_with([marriage, second])
  expect tied.change_tie(marriage, Tie { ..marriage, to: 50 }) fails TieRefusal.clash(_)
  expect tied.ties == [marriage, second]
  tied.change_tie(marriage, tie(:married, wilf, ned, 18, 30))
  expect tied.ties_of(wilf) == [tie(:married, wilf, ned, 18, 30), second]
  expect tied.change_tie(marriage, marriage) fails TieRefusal.gone
  tied.remove_tie(second)
  expect tied.ties.size == 1 and locked(tied) == [ned, wilf, pearl, margot]
}

test "whoever makes way when a school goes mixed loses their ties, and nobody else does" (
  luck: u32,
) {
  var girls = Class(8, 1)
  girls.set_intake(:girls, 1)
  for id in 0..7 { girls.add_tie(tie(:rivals, id, id + 1, 7, 80)) }
  for id in 0..8 { girls.set_locked(id, false) }
  before = girls.ties
  girls.set_intake(:mixed, luck)
  boys = girls.pupils.filter(it => it.nature.sex == :boy)
  expect girls.ties == before.filter(it => not boys.any(boy => it.has(boy.id)))
}

type Few = Int where 0 <= it <= 3
type NearEighteen = Int where 16 <= it <= 21

// A plain model of the rules of ties, which goes a year and a pupil at a time.
fn keep_the_rules(ties: [Tie]) -> Bool {
  if ties.any(it => it.first == it.second or it.to < it.from) { return false }
  var taken = Set<(Kind, Int, Int, Int?)>()
  for it in ties {
    for age in it.from..=it.to {
      if it.kind == :married and age < 18 { return false }
      for (own, other) in [(it.first, it.second), (it.second, it.first)] {
        place = (it.kind, age, own, if it.kind == :rivals { some(other) } else { none })
        if taken.has(place) { return false }
        taken.add(place)
      }
    }
  }

  true
}

test "a tie is accepted just when the rules allow it, from the card or from a file" (
  wanted: List<(Kind, Few, Few, NearEighteen, NearEighteen)>,
) {
  var four = class_of_four()
  untied = json.encode(four)
  for (kind, first, second, from, to) in wanted {
    (before, next) = (four.ties, tie(kind, first, second, from, to))
    is_allowed = keep_the_rules(before + [next])
    four.add_tie(next) catch _ {}
    expect four.ties == if is_allowed { before + [next] } else { before }
    file = untied.replace(`"ties":[]`, "\"ties\":{json.encode(before + [next])}")
    expect (json.try_decode<Class>(file) is not none) == is_allowed
  }
}
