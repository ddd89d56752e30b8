import ./rules/class { Class, saved_class_of }
import ./yearbook { unruly_book }

test "a class reads back with whatever she has written" (school: Text, name: Text, notes: Text) {
  var book = Yearbook { ..unruly_book(6, 1), school, first_year: 1961 }
  book.class.set_intake(:boys, 2)
  book.class.rename(0, name) catch _ {}
  book.class.set_notes(1, notes)
  expect read(write(book)) == book
}

test "a file that's cut short anywhere is refused" {
  file = write(Yearbook { class: Class(4, 1) })
  for size in 0..file.size { expect read(file[..size]) is none }
}

test "a file that isn't a class is refused" {
  expect read(each("null", "[]", `{}`, `{"class":{}}`, "<svg/>", "[".repeat(100_000))) is none
}

test "a file that breaks a rule of the class is refused" {
  file = "\{\"class\":{saved_class_of(4)},\"first_year\":1961}"
  expect read(file) is not none
  (good, bad) = each(
    (saved_class_of(4), saved_class_of(3)),
    (saved_class_of(4), saved_class_of(41)),
    (Text(`"id":1,`), Text(`"id":0,`)),
    (Text("Pupil 1"), Text("Pupil 0")),
    (Text("Pupil 1"), Text("")),
    (Text("Pupil 1"), "P".repeat(33)),
    (Text(`"seed":1,`), Text(`"seed":-1,`)),
    (Text(`"girl"`), Text(`"cat"`)),
    (Text(`"high":100`), Text(`"high":101`)),
    (Text(`"low":0,"high":100`), Text(`"low":60,"high":40`)),
    (Text("1961"), Text("61")),
  )

  expect read(file.replace(good, bad)) is none
}
