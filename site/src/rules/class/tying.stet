// Adding, changing and removing the ties between classmates.
part of class

// Returns their ties, earliest first.
pub fn Class.ties_of(self, id: Int) -> List<Tie> {
  claim is_permutation(result, @ties.filter(tie => tie.has(id)))
  claim every at in 1..result.size { result[at - 1].from <= result[at].from }

  @ties.filter(tie => tie.has(id)).sorted_by(tie => (tie.from, tie.to))
}

spec fn is_allowed(tie: Tie, pupils: [Pupil], others: [Tie]) -> Bool {
  tie.is_sound()
    and has_id(pupils, tie.first)
    and has_id(pupils, tie.second)
    and every other in others { not other.clashes_with(tie) }
}

// The tie's two pupils have been locked, and nothing but that and the ties has changed.
spec fn Class.has_locked(self, tie: Tie, before: Class) -> Bool {
  @pupils
      == before.pupils.map(it => if tie.has(it.id) { Pupil { ..it, is_locked: true } } else { it })
    and @ranges == before.ranges
    and @intake == before.intake
}

pub fn Class.add_tie(edit self, tie: Tie) {
  claim succeeds == is_allowed(tie, old @pupils, old @ties)
  claim if fails { identical(self, old self) }
  claim if succeeds { @ties == old @ties + [tie] and @has_locked(tie, old self) }

  if tie.first == tie.second or not has_id(@pupils, tie.first) or not has_id(@pupils, tie.second) {
    fail TieRefusal.not_two_classmates
  }

  if tie.to < tie.from { fail TieRefusal.backward }
  if tie.kind == :married and tie.from < age_of_marriage { fail TieRefusal.too_young }
  if @ties.first_where(it => it.clashes_with(tie)) is some(other) { fail TieRefusal.clash(other) }
  @ties.push(tie)
  @set_locked(tie.first, true)
  @set_locked(tie.second, true)
}

pub fn Class.remove_tie(edit self, tie: Tie) {
  claim @ties == (old @ties).filter(other => other != tie)
  claim @pupils == old @pupils and @ranges == old @ranges and @intake == old @intake

  @ties.retain(other => other != tie)
}

pub fn Class.change_tie(edit self, was: Tie, tie: Tie) {
  spec others = (old @ties).filter(other => other != was)
  claim succeeds == ((old @ties).has(was) and is_allowed(tie, old @pupils, others))
  claim if fails { identical(self, old self) }
  claim if succeeds { @ties == others + [tie] and @has_locked(tie, old self) }

  if not @ties.has(was) { fail TieRefusal.gone }
  var changed = copy self
  changed.remove_tie(was)
  changed.add_tie(tie)
  self = changed
}

// Nobody has two spouses or two best friends at one age, or marries as a child.
pub proof fn has_one_at_a_time(class: Class, id: Int, age: Int, a: Int, b: Int) {
  require 0 <= a < class.ties.size and 0 <= b < class.ties.size

  spec one = class.ties[a]
  spec other = class.ties[b]
  claim if one.has(id) and other.has(id) and one.holds_at(age) and other.holds_at(age) {
    a == b
      or one.kind != other.kind
      or (one.kind == :rivals and one.other_than(id) != other.other_than(id))
  }

  claim if one.kind == :married and one.holds_at(age) { age >= 18 }
}
