// The class's claims are about one call each. These tests are about the calls that the page makes.
import json
import random
import test_tabs { BrowserTab, css }
import ../fixtures { book_of_four, first_class_with, margot, marriage, ned, tie, wilf, zora }
import ../rules/class { Class }
import ./helpers { Pointer, drag, names, open_tied, open_with, pick, saved_book }

with test_tabs

type Who = first | second | last

type Step =
  | lock(Who)
  | reroll(Who)
  | rename(Who)
  | write_note(Who)
  | reroll_all
  | shrink
  | grow
  | girls
  | boys
  | mixed
  | narrow_skin
  | reload
  | undo

// Takes the step, and returns the id of the pupil whom it was aimed at, if any.
fn take_step(tab: BrowserTab, step: Step, pupils: [Pupil], turn: Int) -> Int? {
  match step {
    :lock(who) | :reroll(who) | :rename(who) | :write_note(who) => {
      pupil = pupils[if who == :last { pupils.size - 1 } else { Int(who) }]
      tab.click(pupil.name)
      match step {
        :lock(_) => tab.press("l")
        :reroll(_) => tab.press("r")
        :rename(_) => tab.type("Name", "P{turn}")
        else => tab.type("Your notes", "N{turn}")
      }

      tab.click("Back to the class")
      return pupil.id
    }
    :reroll_all => if pupils.any(pupil => not pupil.is_locked) {
      tab.click(css(".toolbar .primary"))
    }
    :shrink => tab.type("Class size", "4")
    :grow => tab.type("Class size", "7")
    :girls => tab.click("Girls")
    :boys => tab.click("Boys")
    :mixed => tab.click("Mixed")
    :narrow_skin => tab.type("Skin, from", "{5 * (turn % 20 + 1)}")
    :reload => tab.reload()
    :undo => tab.click("Undo")
  }

  none
}

fn expect_no_harm(steps: [Step]) {
  tab = open_with(Yearbook { class: Class(6, 1) })
  for turn, step in steps {
    before = saved_book(tab).class.pupils
    aimed_at = take_step(tab, step, before, turn)
    after = saved_book(tab).class.pupils
    for pupil in before {
      if pupil.id == aimed_at {
        // Only a reroll of somebody who's unlocked gives them a new face.
        is_replaced = step is :reroll(_) and not pupil.is_locked
        expect after.any(it => it.nature == pupil.nature) == not is_replaced
      } else if pupil.is_locked or aimed_at is not none or step == :reload {
        expect after.has(pupil)
      }
    }

    expect names(tab).sorted() == after.map(pupil => Text(pupil.name)).sorted()
    expect tab.count(css(".person")) == after.size
  }
}

test "no steps change a locked pupil, or anybody but the one they're aimed at" {
  set_time_limit(120s)
  var steps: List<Step> = [
    :reroll_all, :shrink, :grow, :girls, :boys, :mixed, :narrow_skin, :reload,
  ]
  for who in Who.all {
    steps.extend([:lock(who), :reroll(who), :rename(who), :write_note(who)])
  }

  var rng = random.new(each(0..4))
  rng.shuffle(edit steps)
  expect_no_harm(steps)
}

test "the size slider doesn't go back to how things were before another change" {
  set_time_limit(120s)
  between = each(Step.lock(:last), Step.rename(:last), Step.write_note(:last))
  expect_no_harm([
    :grow,
    between,
    :shrink,
    :girls,
    :grow,
    :reroll(:second),
    :narrow_skin,
    :boys,
    :mixed,
    :reroll_all,
    :reload,
  ])
}

test "a pupil whom another tab has only just locked is safe from this one" {
  set_time_limit(120s)
  tab = open_with(Yearbook { class: Class(6, 1) })
  tab.type("Class size", "7")
  var theirs = saved_book(tab)
  theirs.class.set_notes(6, "The narrator?")
  tab.store(:local, "yearbook", json.encode(theirs), is_heard: false)
  step = each(
    Step.reroll_all,
    Step.shrink,
    Step.narrow_skin,
    Step.reroll(:last),
    Step.rename(:first),
    Step.undo,
  )
  _ = take_step(tab, step, theirs.class.pupils, 0)
  expect saved_book(tab).class.pupils.has(theirs.class.pupils[6])
}

test "when the browser can't save, each change still builds on the last" {
  tab = open_with(Yearbook { class: Class(6, 1) })
  pupils = saved_book(tab).class.pupils
  tab.set_storage_full(true)
  _ = take_step(tab, :rename(:first), pupils, 1)
  _ = take_step(tab, :rename(:second), pupils, 2)
  _ = take_step(tab, :reroll_all, pupils, 3)
  expect names(tab).has("P1") and names(tab).has("P2") and not names(tab).has(pupils[2].name)
  expect saved_book(tab).class.pupils == pupils
}

test "Undo brings back a note that she deleted on a later visit" {
  tab = open_with(book_of_four())
  name = saved_book(tab).class.pupils[0].name
  tab.click(name)
  tab.type("Your notes", "The narrator?")
  tab.click("Back to the class")
  tab.click(name)
  tab.type("Your notes", "")
  tab.click("Undo")
  expect tab.value("Your notes") == "The narrator?"
}

// Returns each book that Undo goes back through.
fn undo_all(tab: BrowserTab) -> List<Yearbook> {
  var earlier = List<Yearbook>()
  while tab.is_enabled("Undo") {
    tab.click("Undo")
    earlier.push(saved_book(tab))
  }

  earlier
}

test "Undo goes back through everything that she stopped at, with any control" {
  set_time_limit(120s)
  tab = open_with(book_of_four())
  (control, values) = each(
    ("Class size", ["7", "5", "6"]),
    ("Skin, from", ["20", "60", "40"]),
    ("School", ["St Ann", "St Anne", ""]),
    ("First year", ["1900", "1910", "1920"]),
    ("Name", ["Pip", "Pippa", "Jo"]),
    ("Your notes", ["Did", "Did it.", ""]),
  )

  if control == "Name" or control == "Your notes" { tab.click(names(tab)[0]) }
  var stops = List<Yearbook>()
  for value in values {
    stops.push(saved_book(tab))
    tab.type(control, value)
    tab.click("Age 30: The first reunion")
  }

  earlier = undo_all(tab)
  expect stops.map(stop => earlier.has(stop)) == [true, true, true]
}

test "Undo brings back what she wiped out without leaving the field" {
  tab = open_with(book_of_four())
  field = each("School", "Your notes")
  if field == "Your notes" { tab.click(names(tab)[0]) }
  tab.type(field, "St Ann")
  written = saved_book(tab)
  tab.type(field, each("", "x", "Something longer"))
  expect undo_all(tab).has(written)
}

test "each drag of a slider is one step for Undo" {
  set_time_limit(120s)
  tab = open_with(book_of_four())
  slider = each("Class size", "Skin, from")
  var stops = List<Yearbook>()
  for (from, to) in [(8.0, 60.0), (60.0, 120.0)] {
    stops.push(saved_book(tab))
    drag(tab, :mouse, slider, from, [((to - from) / 2.0, 0.0), (to - from, 0.0)])
  }

  expect undo_all(tab) == stops.reversed()
}

test "a pupil who goes takes her tie along, the page says so, and one Undo brings both back" {
  set_time_limit(120s)
  tab = open_tied([marriage])
  pick(tab, "Margot Wren")
  tab.click("Unlock")
  before = saved_book(tab)
  control = each("Reroll", "Reroll 23 unlocked", "Boys", "Class size")
  if control != "Reroll" { tab.click("Back to the class") }
  if control == "Class size" { tab.type(control, "4") } else { tab.click(control) }
  after = saved_book(tab).class
  expect tab.is_visible("1 tie was removed.") and not names(tab).has("Margot Wren")
  expect after.ties.is_empty() and after.pupil(wilf) == before.class.pupil(wilf)
  tab.click("Undo")
  expect saved_book(tab) == before
}

test "one drag of the size slider counts the lost ties once" {
  set_time_limit(120s)
  var tied = Yearbook()
  for it in [
    marriage,
    tie(:rivals, zora, ned, 7, 9),
    tie(:rivals, margot, 0, 7, 9),
    tie(:rivals, 0, 1, 7, 9),
  ] {
    tied.class.add_tie(it)
  }

  for id in 0..24 { tied.class.set_locked(id, false) }
  tab = open_with(tied)
  drag(tab, :mouse, "Class size", 150.0, [100.0, 2.0, 150.0, 2.0].map(x => (x - 150.0, 0.0)))
  expect tab.is_visible("3 ties were removed.") and tab.texts(css("[data-kind]")).size == 1
}

// A thumb is 16 pixels wide, and the panel's sliders are 293.
const size_step = (293.0 - 16.0) / 36.0
const range_step = (293.0 - 32.0) / 100.0

test "a drag from the size slider's track is one step, with the tie that it took" {
  set_time_limit(120s)
  tab = open_tied([tie(:best_friends, wilf, margot, 7, 80)])
  pick(tab, "Margot Wren")
  for button in ["Unlock", "Back to the class"] { tab.click(button) }
  before = saved_book(tab)
  drag(tab, :mouse, "Class size", 8.0 + 4.0 * size_step, [(7.0 * size_step, 0.0)])
  after = saved_book(tab)
  expect after.class.pupils.size == 15 and tab.is_visible("1 tie was removed.")
  tab.click("Undo")
  expect names(tab).size == 24 and saved_book(tab) == before
  tab.click("Redo")
  expect saved_book(tab) == after
}

test "a drag from a range's track is one step, and the next drag is another" {
  set_time_limit(120s)
  tab = open_with(Yearbook())
  for from in [20.0, 40.0] {
    drag(tab, :mouse, "Skin, from", 8.0 + from * range_step, [(20.0 * range_step, 0.0)])
  }

  expect tab.value("Skin, from") == "60"
  expect undo_all(tab).map(book => Int(book.class.ranges.skin.low)) == [40, 0]
}

test "one Undo takes back one drag, wherever it begins and ends, and whatever came before it" {
  set_time_limit(240s)
  tab = open_with(book_of_four())
  pointer = each(Pointer.all)
  slider = each("Class size", "Skin, from", "Curl, to")

  // Positions are measured from the slider's own end, where its thumb starts.
  way = if slider.ends_with(", to") { -1.0 } else { 1.0 }
  own_end = tab.bounding_box(slider).x + (if way < 0.0 { 138.0 } else { 8.0 })
  var stops = List<Yearbook>()
  for (field, from, path) in [
    ("", 60.0, [80.0, 100.0]),
    ("", 100.0, [70.0, 40.0]),
    ("", 40.0, [90.0, 40.0]),
    ("", 70.0, [100.0, 40.0]),
    ("School", 90.0, [60.0, 30.0]),
    ("First year", 60.0, [90.0, 120.0]),
    ("", 0.0, [30.0, 60.0]),
  ] {
    if field != "" {
      stops.push(saved_book(tab))
      if field == "School" { tab.press_in(field, "x") } else { tab.type(field, "1900") }
    }

    // A year that's typed is saved as the drag takes her out of its field.
    before = saved_book(tab)
    stops.push(if field == "First year" { Yearbook { ..before, first_year: 1900 } } else { before })
    x = own_end + way * from - tab.bounding_box(slider).x
    offsets = path.map(to => (way * (to - from), 0.0))
    drag(tab, pointer, slider, x, offsets)
  }

  earlier = undo_all(tab)
  expect earlier.size == stops.size and earlier == stops.reversed()
}

test "a tap that takes a tie says so, and a key after a drag is a step of its own" {
  set_time_limit(120s)
  var tied = Yearbook { class: first_class_with([marriage]) }
  tied.class.set_locked(margot, false)
  tab = open_with(tied)
  drag(tab, :finger, "Class size", 8.0, [])
  expect names(tab).size == 4 and tab.is_visible("1 tie was removed.")
  drag(tab, :mouse, "Class size", 8.0, [(40.0, 0.0), (0.0, 0.0)])
  for _ in 0..2 { tab.press_in("Class size", "right") }
  expect undo_all(tab).map(book => Int(book.class.pupils.size)) == [5, 4, 4, 24]
}
