import test_tabs { BrowserTab, css, wait }
import ../rules/ranges { Feature }
import ../yearbook { Yearbook }
import ./helpers { at_110, drag, names, open_phone, saved_book, scroll_until, sliders }

with test_tabs

test "on a phone, a swipe up from a slider's track scrolls the page, and leaves the first class" {
  set_time_limit(120s)
  tab = open_phone()
  before = names(tab)
  for slider in [Text("Age"), Text("Class size")] + Feature.all.map(it => "{it.label}, from") {
    scroll_until(tab, slider, 800.0)
    top = tab.bounding_box(css("h1")).y
    drag(tab, :finger, slider, at_110(tab, slider), [(0.0, -200.0)])
    expect tab.bounding_box(css("h1")).y < top
    expect names(tab) == before and tab.is_disabled("Undo")
  }

  expect tab.value("Class size") == "24" and tab.value("Age") == "7"
  for feature in Feature.all {
    expect tab.value("{feature.label}, from") == "0" and tab.value("{feature.label}, to") == "100"
  }

  tab.reload()
  expect names(tab) == before and saved_book(tab) == Yearbook()
}

test "a tap or a sideways drag sets the size, and a swipe leaves Redo as it was" {
  set_time_limit(120s)
  tab = open_phone()
  scroll_until(tab, "Class size", 600.0)
  x = at_110(tab, "Class size")
  drag(tab, :finger, "Class size", x, [])
  expect names(tab).size == 12
  drag(tab, :finger, "Class size", x, [(68.0, 0.0)])
  twenty = names(tab)
  expect twenty.size == 20
  tab.click("Undo")
  expect names(tab).size == 12
  scroll_until(tab, "Class size", 600.0)
  drag(tab, :finger, "Class size", 250.0, [(0.0, -200.0)])
  expect names(tab).size == 12 and tab.value("Class size") == "12"
  tab.click("Redo")
  expect names(tab) == twenty
}

test "a sideways drag sets a slider however short it is, and a long one before the finger lifts" {
  set_time_limit(120s)
  tab = open_phone()
  (slider, short, long) =
    each(("Age", "40", "64"), ("Class size", "20", "33"), ("Skin, from", "20", "60"))

  scroll_until(tab, slider, 600.0)
  middle = tab.bounding_box(slider).width / 2.0
  drag(tab, :finger, slider, middle, [(-16.0, 0.0)])
  expect setting(tab, slider) == short and tab.value(slider) == short
  tab.finger_down(slider, middle, 12.0)
  tab.finger_move(slider, middle + 100.0, 40.0)
  expect setting(tab, slider) == long
  tab.finger_up()
  expect setting(tab, slider) == long and tab.value(slider) == long
}

// What the page has made of a slider, which needn't be what its thumb shows.
fn setting(tab: BrowserTab, slider: Str) -> Text {
  match slider {
    "Age" => tab.texts(css("output"))[0].replace("Age ", "")
    "Class size" => "{saved_book(tab).class.pupils.size}"
    else => "{saved_book(tab).class.ranges.skin.low}"
  }
}

test "after a scroll or an interrupted touch, a slider still answers to the keys" {
  set_time_limit(120s)
  tab = open_phone()
  scroll_until(tab, "Class size", 600.0)
  tab.finger_down("Class size", 80.0, 12.0)
  if each(true, false) {
    tab.finger_move("Class size", 80.0, -100.0)
    tab.finger_up()
  } else {
    tab.cancel_touch()
  }

  expect tab.value("Class size") == "24" and tab.is_disabled("Undo")
  tab.press_in("Class size", "left")
  expect names(tab).size == 23
}

test "a swipe from the age doesn't stop the years from playing, and a tap does" {
  set_time_limit(120s)
  tab = open_phone()
  tab.click("Play the years")
  drag(tab, :finger, "Age", 200.0, [(0.0, -100.0)])
  wait(1s)
  expect tab.value("Age") == "9" and tab.is_visible("Pause")
  tab.finger_down("Age", 183.0, 12.0)
  wait(1s)
  tab.finger_up()
  wait(1s)
  expect tab.texts(css("output")) == ["Age 44"] and tab.is_visible("Play the years")
}

// Ways that a finger can go which the browser takes for a scroll, as offsets from where it lands.
const swipes: List<List<(F64, F64)>> = [
  [(0.0, -120.0)],
  [(0.0, 120.0)],
  [(16.0, -60.0)],
  [(-16.0, -16.0), (-16.0, -120.0)],
  [(9.0, 0.0), (9.0, -120.0)],
  [(0.0, -30.0), (-18.0, -30.0)],
]

test "no scroll changes anything, even for a moment, from the track or the thumb of any slider" {
  set_time_limit(240s)
  tab = open_phone()
  for size in ["4", "5"] { tab.type("Class size", size) }
  redone = saved_book(tab)
  tab.click("Undo")
  saved = tab.stored(:local, "yearbook")
  path = swipes[each(0..swipes.size)]
  for slider in sliders(tab) {
    (width, value) = (tab.bounding_box(slider).width, tab.value(slider))
    thumb = if slider.ends_with(", to") { width - 8.0 } else { 8.0 }
    for x in [thumb, width / 2.0] {
      scroll_until(tab, slider, 600.0)
      always(
        () => tab.stored(:local, "yearbook") == saved and tab.texts(css("output")) == ["Age 7"],
        () => drag(tab, :finger, slider, x, path),
      )

      expect tab.value(slider) == value
    }
  }

  tab.click("Redo")
  expect saved_book(tab) == redone and tab.is_disabled("Redo")
  for _ in 0..2 { tab.click("Undo") }
  expect saved_book(tab) == Yearbook() and tab.is_disabled("Undo")
}
