import ../fixtures { saved_class_of }

fn ids(class: Class) -> List<Int> { class.pupils.map(pupil => pupil.id) }

test "a reroll replaces that one person" (luck: u32) {
  before = Class(6, 1)
  var class = copy before
  class.reroll([2], luck)
  expect class.pupils[2].name != before.pupils[2].name
  expect class.pupils[..2] == before.pupils[..2] and class.pupils[3..] == before.pupils[3..]
}

test "rerolling everyone gives new faces to all but the locked" {
  var class = Class(6, 1)
  class.set_locked(4, true)
  before = class
  class.reroll(ids(class), 2)
  kept = class.pupils.filter(pupil => before.pupils.any(it => it.nature == pupil.nature))
  expect kept.map(pupil => pupil.id) == [4]
}

test "a shrinking class loses its latest unlocked pupils" {
  var class = Class(8, 1)
  class.set_locked(6, true)
  class.resize(4, 2)
  expect ids(class) == [0, 1, 2, 6]
  class.resize(6, 3)
  expect ids(class) == [0, 1, 2, 6, 8, 9]
}

test "a class never shrinks past its locked pupils" {
  var class = Class(8, 1)
  for id in 2..8 { class.set_locked(id, true) }
  class.resize(4, 2)
  expect ids(class) == [2, 3, 4, 5, 6, 7]
}

test "the largest class of one sex doesn't run out of names" (luck: u32) {
  var class = Class(largest_class, luck)
  for intake in [Intake.girls, Intake.boys] {
    class.set_intake(intake, luck)
    class.reroll(ids(class), luck +% 1)
    expect Set.of(class.pupils.map(pupil => Text(pupil.name.cut(' ').0))).size == largest_class
  }
}

test "a class reads back as it was saved, unless it lists someone twice" {
  class = Class(5, 1)
  saved = json.encode(class)
  expect json.try_decode<Class>(saved) == class
  expect json.try_decode<Class>(saved.replace(`"id":1,`, `"id":0,`)) is none
}

test "a saved class is read only if it has from 4 to 40 pupils" {
  sizes = [0, 1, 3, 4, 5, 40, 41].filter(
    size => json.try_decode<Class>(saved_class_of(Size(size))) is not none
  )
  expect sizes == [4, 5, 40]
}

test "a reroll never hands an old name to a new face" {
  before = Class(24, 821)
  for luck in 0..200 {
    var class = copy before
    class.reroll(ids(class), u32(luck))
    expect not class.pupils.any(pupil => before.pupils.any(it => it.name == pupil.name))
  }
}

test "when a school goes mixed, any place on the register is as likely to change hands" {
  var before = Class(24, 821)
  before.set_intake(each(Intake.girls, Intake.boys), 1)
  var changes = List.filled(24, 0)
  for luck in 0..200 {
    var class = copy before
    class.set_intake(:mixed, u32(luck))
    for at, pupil in class.pupils {
      if pupil != before.pupils[at] { changes[at] += 1 }
    }
  }

  // Each should change 100 times, give or take 7.
  expect changes.all(count => 70 <= count <= 130)
}
