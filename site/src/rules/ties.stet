// Who matters to whom, and when.
import json { Json }
import ../life/years { Age, oldest, youngest }

pub const age_of_marriage = 18

pub table Kind | label: Str     | toward: Str         | noun: Str {
  best_friends | "Best friends" | "Best friends with" | "best friendship"
  rivals       | "Rivals"       | "Rivals with"       | "rivalry"
  married      | "Married"      | "Married to"        | "marriage"
}

pub Kind is Json

// `first` and `second` are pupils' ids, in either order. Both of the ages are included.
pub data Tie { kind: Kind, first: Int, second: Int, from: Age, to: Age }
pub Tie is Json

pub type TieRefusal =
  | not_two_classmates
  | backward
  | too_young
  | clash(Tie)
  // The tie that was to be changed is no longer there.
  | gone

pub fn Tie.has(self, id: Int) -> Bool { @first == id or @second == id }

pub fn Tie.joins(self, one: Int, other: Int) -> Bool {
  (@first == one and @second == other) or (@first == other and @second == one)
}

pub fn Tie.other_than(self, id: Int) -> Int {
  if @first == id { @second } else { @first }
}

pub fn Tie.holds_at(self, age: Int) -> Bool { @from <= age <= @to }

// It would be allowed, if there were no others.
pub fn Tie.is_sound(self) -> Bool {
  @first != @second and @from <= @to and (@kind != :married or @from >= age_of_marriage)
}

// The two can't hold at one age. Anyone may have many rivals at once, but not the same one twice.
pub fn Tie.excludes(self, other: Tie) -> Bool {
  if @kind != other.kind { return false }
  if @kind == :rivals {
    other.joins(@first, @second)
  } else {
    other.has(@first) or other.has(@second)
  }
}

pub fn Tie.clashes_with(self, other: Tie) -> Bool {
  max(@from, other.from) <= min(@to, other.to) and @excludes(other)
}

// A file can have 60,000 ties, which is too many to compare each with every other. So this goes a
// year at a time, since only 820 can hold at once.
pub fn have_no_clash(ties: [Tie]) -> Bool {
  claim result == every later in 0..ties.size {
    every earlier in 0..later { not ties[earlier].clashes_with(ties[later]) }
  }

  for age in youngest..=oldest {
    if has_clash_at(ties, age) { return false }
  }

  // Two ties that clash do so in the year in which the second begins.
  prove every later in 0..ties.size {
    every earlier in 0..later {
      not has_clash_at(ties, max(ties[earlier].from, ties[later].from))
    }
  }

  true
}

spec fn clash_at(one: Tie, other: Tie, age: Int) -> Bool {
  one.holds_at(age) and other.holds_at(age) and one.excludes(other)
}

fn has_clash_at(ties: [Tie], age: Int) -> Bool {
  claim result == any later in 0..ties.size {
    any earlier in 0..later { clash_at(ties[earlier], ties[later], age) }
  }

  var holding = List<Tie>()
  for done, tie in ties {
    invariant holding == ties[..done].filter(it => it.holds_at(age))

    if not tie.holds_at(age) { continue }
    if holding.any(other => other.excludes(tie)) { return true }
    holding.push(tie)
  }

  false
}
