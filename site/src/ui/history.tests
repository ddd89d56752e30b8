import test_tabs { BrowserTab }
import ../fixtures { book_of_four, first_class_with, margot, marriage, tie, wilf }
import ./helpers { Pointer, drag, names, open_tied, open_with, pick, saved_book }

with test_tabs

test "Undo brings back a note that she deleted on a later visit" {
  tab = open_with(book_of_four())
  name = saved_book(tab).class.pupils[0].name
  tab.click(name)
  tab.type("Your notes", "The narrator?")
  tab.click("Back to the class")
  tab.click(name)
  tab.type("Your notes", "")
  tab.click("Undo")
  expect tab.value("Your notes") == "The narrator?"
}

// Returns each book that Undo goes back through.
fn undo_all(tab: BrowserTab) -> List<Yearbook> {
  var earlier = List<Yearbook>()
  while tab.is_enabled("Undo") {
    tab.click("Undo")
    earlier.push(saved_book(tab))
  }

  earlier
}

test "Undo goes back through everything that she stopped at, with any control" {
  set_time_limit(120s)
  tab = open_with(book_of_four())
  (control, values) = each(
    ("Class size", ["7", "5", "6"]),
    ("Skin, from", ["20", "60", "40"]),
    ("School", ["St Ann", "St Anne", ""]),
    ("First year", ["1900", "1910", "1920"]),
    ("Name", ["Pip", "Pippa", "Jo"]),
    ("Your notes", ["Did", "Did it.", ""]),
  )

  if control == "Name" or control == "Your notes" { tab.click(names(tab)[0]) }
  var stops = List<Yearbook>()
  for value in values {
    stops.push(saved_book(tab))
    tab.type(control, value)
    tab.click("Age 30: The first reunion")
  }

  earlier = undo_all(tab)
  expect stops.map(stop => earlier.has(stop)) == [true, true, true]
}

test "Undo brings back what she wiped out without leaving the field" {
  tab = open_with(book_of_four())
  field = each("School", "Your notes")
  if field == "Your notes" { tab.click(names(tab)[0]) }
  tab.type(field, "St Ann")
  written = saved_book(tab)
  tab.type(field, each("", "x", "Something longer"))
  expect undo_all(tab).has(written)
}

test "each drag of a slider is one step for Undo" {
  set_time_limit(120s)
  tab = open_with(book_of_four())
  slider = each("Class size", "Skin, from")
  var stops = List<Yearbook>()
  for (from, to) in [(8.0, 60.0), (60.0, 120.0)] {
    stops.push(saved_book(tab))
    drag(tab, :mouse, slider, from, [((to - from) / 2.0, 0.0), (to - from, 0.0)])
  }

  expect undo_all(tab) == stops.reversed()
}

// A thumb is 16 pixels wide, and the panel's sliders are 293.
const size_step = (293.0 - 16.0) / 36.0
const range_step = (293.0 - 32.0) / 100.0

test "a drag from the size slider's track is one step, with the tie that it took" {
  set_time_limit(120s)
  tab = open_tied([tie(:best_friends, wilf, margot, 7, 80)])
  pick(tab, "Margot Wren")
  for button in ["Unlock", "Back to the class"] { tab.click(button) }
  before = saved_book(tab)
  drag(tab, :mouse, "Class size", 8.0 + 4.0 * size_step, [(7.0 * size_step, 0.0)])
  after = saved_book(tab)
  expect after.class.pupils.size == 15 and tab.is_visible("1 tie was removed.")
  tab.click("Undo")
  expect names(tab).size == 24 and saved_book(tab) == before
  tab.click("Redo")
  expect saved_book(tab) == after
}

test "a drag from a range's track is one step, and the next drag is another" {
  set_time_limit(120s)
  tab = open_with(Yearbook())
  for from in [20.0, 40.0] {
    drag(tab, :mouse, "Skin, from", 8.0 + from * range_step, [(20.0 * range_step, 0.0)])
  }

  expect tab.value("Skin, from") == "60"
  expect undo_all(tab).map(book => Int(book.class.ranges.skin.low)) == [40, 0]
}

test "one Undo takes back one drag, wherever it begins and ends, and whatever came before it" {
  set_time_limit(240s)
  tab = open_with(book_of_four())
  pointer = each(Pointer.all)
  slider = each("Class size", "Skin, from", "Curl, to")

  // Positions are measured from the slider's own end, where its thumb starts.
  way = if slider.ends_with(", to") { -1.0 } else { 1.0 }
  own_end = tab.bounding_box(slider).x + (if way < 0.0 { 138.0 } else { 8.0 })
  var stops = List<Yearbook>()
  for (field, from, path) in [
    ("", 60.0, [80.0, 100.0]),
    ("", 100.0, [70.0, 40.0]),
    ("", 40.0, [90.0, 40.0]),
    ("", 70.0, [100.0, 40.0]),
    ("School", 90.0, [60.0, 30.0]),
    ("First year", 60.0, [90.0, 120.0]),
    ("", 0.0, [30.0, 60.0]),
  ] {
    if field != "" {
      stops.push(saved_book(tab))
      if field == "School" { tab.press_in(field, "x") } else { tab.type(field, "1900") }
    }

    // A year that's typed is saved as the drag takes her out of its field.
    before = saved_book(tab)
    stops.push(if field == "First year" { Yearbook { ..before, first_year: 1900 } } else { before })
    x = own_end + way * from - tab.bounding_box(slider).x
    offsets = path.map(to => (way * (to - from), 0.0))
    drag(tab, pointer, slider, x, offsets)
  }

  earlier = undo_all(tab)
  expect earlier.size == stops.size and earlier == stops.reversed()
}

test "a tap that takes a tie says so, and a key after a drag is a step of its own" {
  set_time_limit(120s)
  var tied = Yearbook { class: first_class_with([marriage]) }
  tied.class.set_locked(margot, false)
  tab = open_with(tied)
  drag(tab, :finger, "Class size", 8.0, [])
  expect names(tab).size == 4 and tab.is_visible("1 tie was removed.")
  drag(tab, :mouse, "Class size", 8.0, [(40.0, 0.0), (0.0, 0.0)])
  for _ in 0..2 { tab.press_in("Class size", "right") }
  expect undo_all(tab).map(book => Int(book.class.pupils.size)) == [5, 4, 4, 24]
}
