// Who should sit side by side.
import ../life/years { Age }
import ./class { Class }
import ./sight { Place }
import ./ties { Tie }

// Each is a position on the register.
pub data Pair { first: Int, second: Int }

pub fn Pair.has(self, who: Int) -> Bool { @first == who or @second == who }

// Returns the pairs in the order in which they're given room.
pub fn pairs_at(class: Class, age: Age) -> List<Pair> {
  pairing_ties(class, age)
    .map(tie => Pair { first: class.position_of(tie.first), second: class.position_of(tie.second) })
}

fn pairing_ties(class: Class, age: Age) -> List<Tie> {
  claim every tie: Tie {
    result.has(tie) == (class.ties.has(tie) and makes_a_pair(tie, class, age))
  }

  claim every at in 1..result.size {
    result[at - 1].kind == :married or result[at].kind != :married
  }

  marriages = class.ties.filter(tie => tie.kind == :married and tie.holds_at(age))
  pairing = class.ties.filter(
    tie => tie.holds_at(age) and match tie.kind {
      :married => true
      :best_friends => not marriages.any(it => it.has(tie.first) or it.has(tie.second))
      :rivals => false
    }
  )

  pairing.sorted_by(tie => (tie.kind != :married, tie.from))
}

spec fn makes_a_pair(tie: Tie, class: Class, age: Age) -> Bool {
  are_single = not is_married(tie.first, class, age) and not is_married(tie.second, class, age)
  tie.from <= age <= tie.to and (tie.kind == :married or (tie.kind == :best_friends and are_single))
}

spec fn is_married(id: Int, class: Class, age: Age) -> Bool {
  any tie in class.ties {
    tie.kind == :married and tie.has(id) and tie.from <= age <= tie.to
  }
}

// They're side by side in one row. `places` are in the order of the caption.
pub spec fn Pair.is_side_by_side(self, places: [Place]) -> Bool {
  any at in 1..places.size {
    @has(places[at - 1].figure.who)
      and @has(places[at].figure.who)
      and places[at - 1].seat.row == places[at].seat.row
  }
}

pub fn Pair.is_together(self, places: [Place]) -> Bool {
  claim result == @is_side_by_side(places)

  for at in 1..places.size {
    (left, right) = (places[at - 1], places[at])
    if @has(left.figure.who) and @has(right.figure.who) and left.seat.row == right.seat.row {
      return true
    }
  }

  false
}
