import ./fixtures {
  book_of_four, class_of_four, first_class_with, margot, marriage, odd_file, pearl, photograph_of,
  saved_class_of, tie, unruly_book, wilf,
}
import ./life/years { Age }
import ./rules/class { Class, Intake }
import ./rules/pupil { Nature }
import ./rules/ties { Tie }

test "a class reads back with whatever she has written" (school: Text, name: Text, notes: Text) {
  var book = Yearbook { ..unruly_book(6, 1), school, first_year: 1961 }
  book.class.set_intake(:boys, 2)
  book.class.rename(0, name) catch _ {}
  book.class.set_notes(1, notes)
  expect read(write(book)) == if school.char_count() <= 1000 { some(book) } else { none }
}

test "a file that's cut short anywhere is refused" {
  file = write(book_of_four())
  for size in 0..file.size { expect read(file[..size]) is none }
}

test "a file that isn't a class is refused" {
  expect read(each("null", "[]", `{}`, `{"class":{}}`, "<svg/>", "[".repeat(100_000))) is none
}

test "a file that breaks a rule of the class is refused" {
  file = "\{\"class\":{saved_class_of(4)},\"first_year\":1961}"
  expect read(file) is not none
  (good, bad) = each(
    (saved_class_of(4), saved_class_of(3)),
    (saved_class_of(4), saved_class_of(41)),
    (Text(`"id":1,`), Text(`"id":0,`)),
    (Text("Pupil 1"), Text("Pupil 0")),
    (Text("Pupil 1"), Text("")),
    (Text("Pupil 1"), "P".repeat(33)),
    (Text(`"seed":1,`), Text(`"seed":-1,`)),
    (Text(`"girl"`), Text(`"cat"`)),
    (Text(`"high":100`), Text(`"high":101`)),
    (Text(`"low":0,"high":100`), Text(`"low":60,"high":40`)),
    (Text("1961"), Text("61")),
    (Text(`"notes"`), Text(`"noses"`)),
  )

  expect read(file.replace(good, bad)) is none
}

test "a school's name may run well past its field, but not without end" {
  books = [1000, 1001].map(size => Yearbook { class: class_of_four(), school: "é".repeat(size) })
  expect books.map(book => read(write(book)) is not none) == [true, false]
}

fn opened(file: Str) -> Class {
  Yearbook().replaced_by(read(file) else panic("it breaks no rule")).class
}

test "whoever is in a file, their photograph can be taken" (one: Nature, two: Nature, age: Age) {
  set_time_limit(120s)
  class = opened(odd_file([one, two], List.filled_by(9, at => "P{at}")))
  expect photograph_of(class, age).places.size == 9
}

test "whatever ids and names a file has, there are more for newcomers" (luck: u32) {
  // These use up first names and surnames, and then whole names once they've left.
  taken = Class(40, luck).pupils.map(pupil => pupil.name.cut(' '))
  names = List.filled_by(39, at => "{taken[at % 2 * at].0} {taken[at].1 else ""}")
  var class = opened(odd_file([Nature { seed: 1, sex: :girl }], names))
  class.resize(40, luck)
  class.reroll(class.pupils.map(pupil => pupil.id), luck)
  for intake in [Intake.girls, :mixed, :boys, :mixed] { class.set_intake(intake, luck) }
  expect class.pupils.count(pupil => pupil.nature.sex == :girl) == 20
}

test "a file's ties join the same people, though their ids change" {
  var tied = first_class_with([marriage])
  tied.resize(4, 1)
  class = opened(write(Yearbook { class: tied }))
  [kept] = class.ties else panic("it has one")
  expect [kept.first, kept.second].map(id => Text(class.pupils[class.position_of(id)].name))
    == ["Wilf Thackray", "Margot Wren"]
  expect Tie { ..kept, first: wilf, second: margot } == marriage
}

test "a file from before ties has none" {
  expect opened("\{\"class\":{saved_class_of(4)}}").ties.is_empty()
}

test "a file is refused if a story has a line that doesn't exist" {
  part = each("childhood", "calling", "turn", "secret")
  last = if part == "turn" { 13 } else { 63 }
  plot = `"given_plot":{"childhood":0,"calling":0,"turn":0,"secret":0},"notes"`
  file = "\{\"class\":{saved_class_of(4).replace(`"notes"`, plot)}}"
  files = [-1, 0, last, last + 1].map(line => file.replace("{part}\":0", "{part}\":{line}"))
  expect files.map(it => read(it) is not none) == [false, true, true, false]
}

test "a file whose ties break a rule is refused" {
  file = write(Yearbook { class: first_class_with([marriage, tie(:married, pearl, wilf, 50, 80)]) })
  expect read(file) is not none
  (good, bad) = each(
    (`"second":18`, `"second":24`),
    (`"second":18`, `"second":9`),
    (`"from":50`, `"from":30`),
    (`"from":25`, `"from":17`),
    (`"to":49`, `"to":24`),
    (`"to":80`, `"to":81`),
    (`"married"`, `"engaged"`),
  )

  expect read(file.replace(good, bad)) is none
}
