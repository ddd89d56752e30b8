import ../fixtures { class_of_four, saved_class_of }
import ../life/story { story_of }
import ../readers { own_lines }

fn ids(class: Class) -> List<Int> { class.pupils.map(pupil => pupil.id) }

test "a reroll replaces that one person" (luck: u32) {
  before = Class(6, 1)
  var class = copy before
  class.reroll([2], luck)
  expect class.pupils[2].name != before.pupils[2].name
  expect class.pupils[..2] == before.pupils[..2] and class.pupils[3..] == before.pupils[3..]
}

test "rerolling everyone gives new faces to all but the locked" {
  var class = Class(6, 1)
  class.set_locked(4, true)
  before = class
  class.reroll(ids(class), 2)
  kept = class.pupils.filter(pupil => before.pupils.any(it => it.nature == pupil.nature))
  expect kept.map(pupil => pupil.id) == [4]
}

test "a shrinking class loses its latest unlocked pupils" {
  var class = Class(8, 1)
  class.set_locked(6, true)
  class.resize(4, 2)
  expect ids(class) == [0, 1, 2, 6]
  class.resize(6, 3)
  expect ids(class) == [0, 1, 2, 6, 8, 9]
}

test "a class never shrinks past its locked pupils" {
  var class = Class(8, 1)
  for id in 2..8 { class.set_locked(id, true) }
  class.resize(4, 2)
  expect ids(class) == [2, 3, 4, 5, 6, 7]
}

test "the largest class of one sex doesn't run out of names" (luck: u32) {
  var class = Class(largest_class, luck)
  for intake in [Intake.girls, Intake.boys] {
    class.set_intake(intake, luck)
    class.reroll(ids(class), luck +% 1)
    expect Set.of(class.pupils.map(pupil => Text(pupil.name.cut(' ').0))).size == largest_class
  }
}

test "a class reads back as it was saved, unless it lists someone twice" {
  class = Class(5, 1)
  saved = json.encode(class)
  expect json.try_decode<Class>(saved) == class
  expect json.try_decode<Class>(saved.replace(`"id":1,`, `"id":0,`)) is none
}

test "a saved class is read only if it has from 4 to 40 pupils" {
  sizes = [0, 1, 3, 4, 5, 40, 41].filter(
    size => json.try_decode<Class>(saved_class_of(Size(size))) is not none
  )
  expect sizes == [4, 5, 40]
}

test "a new name is tidied and locks its owner, and a bad one is refused" {
  var class = class_of_four()
  class.rename(1, "  Zoë   de Witt ")
  expect class.pupils[1].name == "Zoë de Witt" and class.locked_count() == 1
  expect class.rename(0, "Zoë de  Witt") fails NameRefusal.taken
  expect class.rename(0, "  ") fails NameRefusal.blank
  expect class.rename(0, "é".repeat(33)) fails NameRefusal.too_long
  class.rename(0, "é".repeat(32))
}

test "spaces that can't be seen make neither a name, nor a second owner of one" {
  var class = class_of_four()
  class.rename(1, "Jane Eyre")
  space = each("\u{a0}", "\u{2009}", "\u{3000}")
  expect class.rename(0, space) fails NameRefusal.blank
  expect class.rename(0, "\u{200b}{space}") fails NameRefusal.blank
  expect class.rename(0, "Jane{space}Eyre{space}") fails NameRefusal.taken
}

test "a reroll never hands an old name to a new face" {
  before = Class(24, 821)
  for luck in 0..200 {
    var class = copy before
    class.reroll(ids(class), u32(luck))
    expect not class.pupils.any(pupil => before.pupils.any(it => it.name == pupil.name))
  }
}

test "a name can't be a mark that doesn't show, or somebody else's with its accent typed apart" {
  var class = class_of_four()
  class.rename(1, "Zoë Bell")
  expect class.rename(0, "Zoe\u{308} Bell") fails NameRefusal.taken
  expect class.rename(0, "\u{200e}") fails NameRefusal.blank
}

test "nothing that can't be seen makes a name, or a second owner of one" {
  var class = class_of_four()
  class.rename(1, "Jane Eyre")
  unseen = each(
    "\u{ad}",
    "\u{34f}",
    "\u{61c}",
    "\u{200b}",
    "\u{200d}",
    "\u{200f}",
    "\u{202a}",
    "\u{2060}",
    "\u{2800}",
    "\u{3164}",
    "\u{fe0f}",
    "\u{e0020}",
  )

  expect class.rename(0, "{unseen} {unseen}") fails NameRefusal.blank
  for name in ["{unseen}Jane Eyre", "Jane{unseen} Eyre", "Jane {unseen} Eyre {unseen}"] {
    expect class.rename(0, name) fails NameRefusal.taken
  }
}

test "a name keeps the joiners that its script needs, and an accent still tells two apart" {
  var class = class_of_four()
  wanted: List<Text> = ["علی\u{200c}رضا", "Zoë", "Zoe"]
  for id, name in wanted { class.rename(id, name) }
  expect class.pupils[..3].map(pupil => Text(pupil.name)) == wanted
}

test "only the plain comma and the plain semicolon count" {
  var class = class_of_four()
  class.rename(0, "Bell{each("，", "،", "、", "；", "؛", "\u{37e}")} Zoë")
  expect class.separator() == ','
}

test "when a school goes mixed, any place on the register is as likely to change hands" {
  var before = Class(24, 821)
  before.set_intake(each(Intake.girls, Intake.boys), 1)
  var changes = List.filled(24, 0)
  for luck in 0..200 {
    var class = copy before
    class.set_intake(:mixed, u32(luck))
    for at, pupil in class.pupils {
      if pupil != before.pupils[at] { changes[at] += 1 }
    }
  }

  // Each should change 100 times, give or take 7.
  expect changes.all(count => 70 <= count <= 130)
}

fn lines_of(pupil: Pupil) -> List<Text> { own_lines(story_of(pupil.plot())) }

type Change =
  | reroll(u8)
  | reroll_all
  | resize(ClassSize)
  | intake(Intake)
  | lock(u8)
  | range(Feature, Span)

type Changes = List<Change> where it.size <= 8

// Everyone in these saves has the same seed, so the class begins with nothing but repeats.
test "whoever joins has lines of their own, and whoever stays keeps theirs" (
  size: ClassSize,
  changes: Changes,
  luck: u32,
) {
  var class = json.decode<Class>(saved_class_of(size))
  for step, change in changes {
    (before, throw) = (copy class, luck +% u32(step))
    match change {
      :reroll(id) => class.reroll([Int(id) % size], throw)
      :reroll_all => class.reroll(ids(class), throw)
      :resize(wanted) => class.resize(wanted, throw)
      :intake(intake) => class.set_intake(intake, throw)
      :lock(id) => class.set_locked(Int(id) % size, true)
      :range(feature, span) => class.set_range(feature, span)
    }

    lines = class.pupils.flat_map(lines_of)
    for pupil in class.pupils {
      if before.pupils.first_where(it => it.name == pupil.name) is some(was) {
        expect story_of(pupil.plot()) == story_of(was.plot())
      } else {
        expect lines_of(pupil).all(own => lines.count(line => line == own) == 1)
      }
    }
  }
}

test "a reroll in the largest class gives three new lines, and any of the 192 can come up" {
  var class = Class(largest_class, 1), seen = Set<Text>()
  for luck in 0..1000 {
    at = luck % largest_class
    before = lines_of(class.pupils[at])
    class.reroll([at], u32(luck))
    for line in lines_of(class.pupils[at]) {
      expect not before.has(line)
      seen.add(line)
    }
  }

  expect seen.size == 192
}

test "a new class of any size has no repeat" (size: ClassSize, luck: u32) {
  expect Set.of(Class(size, luck).pupils.flat_map(lines_of)).size == 3 * size
}
