// What somebody chose to do with their hair for each reunion.
import ../rules/pupil { Nature }
import ./dice { Dice }
import ./years { Reunion }

pub type Fringe = blunt | swept | parted | brushed_back | tufts
pub type Dressing = loose | plaits | bunches | bun | ponytail | quiff

// `top` and `sides` are how far the hair stands out, and `length` is how far below the eyes it
// ends.
pub table Haircut  | top: F64 | sides: F64 | length: F64 | fringe: Fringe | dressing: Dressing {
  crop             | 2.5      | 1.5        | 0.0         | :brushed_back  | :loose
  side_parting     | 6.0      | 3.0        | 0.0         | :swept         | :loose
  slick            | 6.0      | 2.5        | 0.0         | :brushed_back  | :loose
  scruff           | 6.0      | 3.5        | 0.0         | :tufts         | :loose
  basin            | 5.0      | 4.5        | 0.0         | :blunt         | :loose
  quiff            | 6.0      | 2.5        | 0.0         | :brushed_back  | :quiff
  mop              | 7.0      | 6.0        | 12.0        | :tufts         | :loose
  curtains         | 6.0      | 6.0        | 20.0        | :parted        | :loose
  pixie            | 7.0      | 4.5        | 0.0         | :swept         | :loose
  set              | 10.0     | 8.0        | 12.0        | :brushed_back  | :loose
  bob              | 5.0      | 6.5        | 26.0        | :blunt         | :loose
  swept_bob        | 7.0      | 7.0        | 28.0        | :swept         | :loose
  long             | 5.0      | 6.0        | 60.0        | :parted        | :loose
  long_with_fringe | 5.0      | 6.0        | 52.0        | :blunt         | :loose
  waves            | 7.0      | 8.0        | 46.0        | :swept         | :loose
  plaits           | 4.0      | 3.0        | 0.0         | :parted        | :plaits
  bunches          | 4.0      | 3.0        | 0.0         | :blunt         | :bunches
  ponytail         | 4.0      | 3.0        | 0.0         | :swept         | :ponytail
  bun              | 4.5      | 4.0        | 0.0         | :parted        | :bun
}

pub type Whiskers = shaved | stubble | mustache | goatee | beard

pub data Style { haircut: Haircut, whiskers: Whiskers, has_bow: Bool }

table haircuts(is_girl: Bool, age: Int) -> List<Haircut> {
  true  | ..=12 => [:plaits, :plaits, :bunches, :bunches, :bob, :swept_bob, :ponytail, :long, :long_with_fringe]
  true  | ..=40 => [:long, :long_with_fringe, :waves, :waves, :bob, :swept_bob, :ponytail, :bun, :pixie]
  true  | _     => [:set, :set, :bun, :bun, :bob, :swept_bob, :swept_bob, :pixie, :waves]
  false | ..=12 => [:scruff, :scruff, :basin, :side_parting, :side_parting, :crop, :mop]
  false | ..=30 => [:quiff, :quiff, :side_parting, :mop, :curtains, :scruff, :crop, :slick]
  false | _     => [:side_parting, :side_parting, :slick, :slick, :crop, :scruff, :quiff]
}

// People change their hair often while they're young, and then settle on something.
table phase(reunion: Reunion) -> Int {
  :infants            => 0
  :juniors            => 1
  :leavers            => 2
  :thirty or :forty   => 3
  :fifty or :sixty    => 4
  :seventy or :eighty => 5
}

pub fn style_at(nature: Nature, reunion: Reunion) -> Style {
  var dice = Dice(nature, :hairdo, occasion: phase(reunion))
  var habit = Dice(nature, :hairdo, occasion: 99)
  is_girl = nature.sex == :girl
  usual: Whiskers =
    habit.pick([:shaved, :shaved, :shaved, :stubble, :mustache, :goatee, :beard, :beard])
  haircut = dice.pick(haircuts(is_girl, reunion.age))
  whim = dice.pick(Whiskers.all)
  Style {
    haircut,
    whiskers: if is_girl or reunion.is_at_school() {
      :shaved
    } else if dice.chance(0.25) {
      whim
    } else {
      usual
    },
    has_bow: is_girl and reunion.age <= 12 and dice.chance(0.4),
  }
}

test "only grown men have whiskers" (nature: Nature, reunion: Reunion) {
  expect style_at(nature, reunion).whiskers == :shaved or (nature.sex == :boy and reunion.age >= 30)
}
