import ../class_file
import ../fixtures { cast_with_repeats, file_with_repeats, ned, saved_class_of, wilf }
import ../keepsakes { cast_list }
import ../life/story { story_of }
import ../readers { own_lines, stories_in, variety }
import ../yearbook { Yearbook }
import ./class { Class, ClassSize, Intake, largest_class }
import ./pupil { Pupil }
import ./ranges { Feature, Span }

fn lines_of(pupil: Pupil) -> List<Text> { own_lines(story_of(pupil.plot())) }

type Change =
  | reroll(u8)
  | reroll_all
  | resize(ClassSize)
  | intake(Intake)
  | lock(u8)
  | range(Feature, Span)

type Changes = List<Change> where it.size <= 8

// Everyone in these saves has the same seed, so the class begins with nothing but repeats.
test "whoever joins has lines of their own, and whoever stays keeps theirs" (
  size: ClassSize,
  changes: Changes,
  luck: u32,
) {
  var class = json.decode<Class>(saved_class_of(size))
  for step, change in changes {
    (before, throw) = (copy class, luck +% u32(step))
    match change {
      :reroll(id) => class.reroll([Int(id) % size], throw)
      :reroll_all => class.reroll(class.pupils.map(pupil => pupil.id), throw)
      :resize(wanted) => class.resize(wanted, throw)
      :intake(intake) => class.set_intake(intake, throw)
      :lock(id) => class.set_locked(Int(id) % size, true)
      :range(feature, span) => class.set_range(feature, span)
    }

    lines = class.pupils.flat_map(lines_of)
    for pupil in class.pupils {
      if before.pupils.first_where(it => it.name == pupil.name) is some(was) {
        expect story_of(pupil.plot()) == story_of(was.plot())
      } else {
        expect lines_of(pupil).all(own => lines.count(line => line == own) == 1)
      }
    }
  }
}

test "a reroll in the largest class gives three new lines, and any of the 192 can come up" {
  var class = Class(largest_class, 1), seen = Set<Text>()
  for luck in 0..1000 {
    at = luck % largest_class
    before = lines_of(class.pupils[at])
    class.reroll([at], u32(luck))
    for line in lines_of(class.pupils[at]) {
      expect not before.has(line)
      seen.add(line)
    }
  }

  expect seen.size == 192
}

test "a new class of any size has no repeat" (size: ClassSize, luck: u32) {
  expect Set.of(Class(size, luck).pupils.flat_map(lines_of)).size == 3 * size
}

test "a class that was saved with repeats opens, and keeps every story" {
  book = class_file.read(file_with_repeats.utf8_lossy()) else panic("an old file can be read")
  expect cast_list(Yearbook().replaced_by(book)).bytes == cast_with_repeats
}

test "in the first class, a line stays with whoever has it first, and only repeats change" {
  before = stories_in(cast_with_repeats.utf8_lossy())
  after = stories_in(cast_list(Yearbook()))
  expect variety(after) == [24, 24, 24]
  var changes = [0, 0, 0]
  for at, was in before {
    expect after[at].later.cut(',').1 == was.later.cut(',').1
    for part, line in own_lines(was) {
      is_repeat = before[..at].any(earlier => own_lines(earlier)[part] == line)
      expect (own_lines(after[at])[part] != line) == is_repeat
      if is_repeat { changes[part] += 1 }
    }
  }

  expect changes == [6, 11, 9]
}

test "there's one mayor, and one who remembers none of these people" {
  before = stories_in(cast_with_repeats.utf8_lossy())
  after = stories_in(cast_list(Yearbook()))
  (orla, asha, monty) = (2, 3, 13)
  expect after[orla].later == "Serves two terms as mayor, and is not spoken of at home."
  expect after.count(it => it.later.contains("mayor")) == 1
  expect after[ned].later.ends_with(", and is briefly, wrongly, famous.")
  expect after[asha].secret == "Remembers none of these people."
  expect after.count(it => it.secret == after[asha].secret) == 1
  expect after[wilf] == before[wilf] and after[monty] == before[monty]
}
