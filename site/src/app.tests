import json
import test_tabs { BrowserTab, css, open_tab, wait }
import ./fixtures { book_of_four, class_of_four, tie }
import ./rules/class { Class }
import ./ui/helpers {
  drag, is_in_view, names, open_phone, open_with, open_with_text, saved_book, scroll_until, sliders,
}
import ./yearbook { Yearbook }

with test_tabs

test "the slider and its stops choose the year" {
  tab = open_tab("/")
  expect tab.texts(css("figcaption h2")) == ["Larkfield School, 1954"]
  tab.type("Age", "33")
  expect tab.texts(css(".chalk")) == ["Age 33", "1980"]
  tab.click("Age 80: The last reunion")
  expect tab.value("Age") == "80" and tab.texts(css("figcaption h2")) == ["Larkfield School, 2027"]
  expect tab.count(css(".person")) == 24 and tab.count(css("figcaption .name")) == 24
}

test "the years play until they're paused, taken in hand or over" {
  tab = open_tab("/")
  tab.click("Play the years")
  wait(1s)
  tab.click("Pause")
  wait(5s)
  expect tab.value("Age") == "9"
  tab.click("Play the years")
  tab.type("Age", "78")
  wait(5s)
  expect tab.value("Age") == "78"
  tab.click("Play the years")
  wait(5s)
  expect tab.value("Age") == "80"
  tab.click("Play the years")
  expect tab.value("Age") == "7"
}

test "nothing runs off the side of a phone" {
  set_time_limit(120s)
  tab = open_tab("/")
  tab.resize(360, 740)
  tab.type("Class size", "12")
  for name in ["Faces", "Album", "Photograph"] {
    tab.click(name)
    expect not tab.overflows_horizontally(css("html"))
  }
}

test "pressing things at random breaks nothing" {
  set_time_limit(120s)
  tab = open_tab("/")
  tab.type("Class size", "6")
  tab.run_random_steps(60)
}

test "the key that plays the years also pauses them" {
  tab = open_tab("/")
  tab.press_in("Play the years", "enter")
  wait(1s)
  tab.press("enter")
  wait(2s)
  expect tab.value("Age") == "9"
}

test "a button that can be pressed again keeps the focus" {
  set_time_limit(120s)
  tab = open_with(book_of_four())
  tab.click("Faces")
  tab.click(css(".faces li:first-child .portrait"))
  button = css(
    each(
      ".timeline > button",
      ".toolbar .primary",
      ".choices button:first-child",
      ".choices button:last-child",
      ".faces li:first-child .icon:first-child",
      ".faces li:first-child .icon:last-child",
    )
  )

  tab.press_in(button, "enter")
  expect tab.is_focused(button)
  tab.press("enter")
  expect tab.is_focused(button)
}

const notice = "Your saved class couldn't be read, so the page went back to the first class."

// Takes the notice's offer, and returns what's in each file.
fn rescue(tab: BrowserTab) -> List<Text> {
  earlier = tab.downloads().size
  tab.click("Download what was saved")
  tab.downloads()[earlier..].map(file => file.text())
}

test "a save that's cut short is offered back, even after a reroll, until she dismisses it" {
  good = json.encode(Yearbook { class: Class(6, 1) })
  cut = good[..good.size - 40]
  tab = open_with_text(cut)
  expect tab.is_visible(notice) and names(tab).size == 24 and names(tab)[3] == "Pearl Stroud"
  tab.click("Reroll everyone")
  expect rescue(tab) == [cut] and tab.is_visible(notice)
  tab.click("Dismiss")
  expect not tab.is_visible(notice)
  tab.reload()
  expect not tab.is_visible(notice)
}

test "a first visit has no notice, and nor has a save that can be read" {
  tab = open_tab("/")
  expect not tab.is_visible(notice) and tab.stored_keys(:local).is_empty()
  tab.type("Class size", "4")
  tab.reload()
  expect not tab.is_visible(notice) and names(tab).size == 4
}

test "whatever is wrong with a save, it comes back exactly as it was" {
  set_time_limit(120s)
  good = json.encode(Yearbook { class: class_of_four(), school: "Zoë's" })
  damaged = each(
    "",
    "null",
    " \u{feff}<é>\r\n\u{0}\n",
    good + "}",
    good.replace(`"id":1,`, `"id":0,`),
    good.replace("1954", "54"),
  )

  expect rescue(open_with_text(damaged)) == [damaged]
}

type Meanwhile =
  | nothing
  | change
  | undo
  | reload
  | change_and_reload
  | change_elsewhere
  | fill_storage

test "whatever she does meanwhile, the offer stands until she dismisses it, and no longer" {
  set_time_limit(120s)
  tab = open_with_text("damaged")
  meanwhile = each(Meanwhile.all)
  if meanwhile == :fill_storage { tab.set_storage_full(true) }
  if meanwhile is not :nothing | :reload {
    (if meanwhile == :change_elsewhere { open_tab("/") } else { tab }).type("Class size", "4")
  }

  if meanwhile == :undo { tab.click("Undo") }
  if meanwhile is :reload | :change_and_reload { tab.reload() }
  expect rescue(tab) == ["damaged"]
  shown = names(tab)
  tab.click(css(".unread button", text: "Dismiss"))
  expect names(tab) == shown and not tab.is_visible(notice)

  // A browser that's full can't remember that she dismissed it.
  if meanwhile != :fill_storage { tab.reload() }
  expect names(tab) == shown and not tab.is_visible(notice)
  tab.type("Class size", "5")
  expect not tab.is_visible(notice)
}

test "a save that's spoiled while the page is open is offered too, however late word of it comes" {
  tab = if each(true, false) { open_tab("/") } else { open_with(book_of_four()) }
  is_heard = each(true, false)
  tab.store(:local, "yearbook", "damaged", is_heard: is_heard)
  if not is_heard { tab.type("Class size", "5") }
  expect rescue(tab) == ["damaged"]
}

test "a second bad save doesn't take the place of the first, and isn't hushed by its dismissal" {
  set_time_limit(120s)
  tab = open_with_text("first")
  tab.type("Class size", "4")
  is_dismissed = each(true, false)
  if is_dismissed { tab.click("Dismiss") }
  tab.store(:local, "yearbook", "second")
  tab.reload()
  expect rescue(tab).join(" ") == if is_dismissed { "second" } else { "first second" }
}

test "a save that was put aside before there was a notice is offered once" {
  tab = open_with(book_of_four())
  tab.store(:local, "yearbook.unread", "damaged")
  tab.reload()
  expect rescue(tab) == ["damaged"]
  tab.click("Dismiss")
  tab.reload()
  expect not tab.is_visible(notice) and tab.stored(:local, "yearbook.unread") == "damaged"
}

test "a save that's spoiled in the same way again gets a new notice" {
  tab = open_with_text("")
  for step in each([0, 1], [1, 0]) {
    if step == 0 { tab.click("Dismiss") } else { tab.type("Class size", "4") }
  }

  tab.store(:local, "yearbook", "", is_heard: false)
  tab.reload()
  expect rescue(tab) == [""]
}

test "dismissing the notice in one tab ends it in another, and is no change to the class" {
  (tab, other) = (open_with_text("damaged"), open_tab("/"))
  expect other.is_visible(notice)
  tab.click("Dismiss")
  expect not other.is_visible(notice) and tab.is_disabled("Undo")
  expect tab.stored(:local, "yearbook") == "damaged"
}

// Ways that a finger can go which the browser takes for a scroll, as offsets from where it lands.
const swipes: List<List<(F64, F64)>> = [
  [(0.0, -120.0)],
  [(0.0, 120.0)],
  [(16.0, -60.0)],
  [(-16.0, -16.0), (-16.0, -120.0)],
  [(9.0, 0.0), (9.0, -120.0)],
  [(0.0, -30.0), (-18.0, -30.0)],
]

test "no scroll changes anything, even for a moment, from the track or the thumb of any slider" {
  set_time_limit(240s)
  tab = open_phone()
  for size in ["4", "5"] { tab.type("Class size", size) }
  redone = saved_book(tab)
  tab.click("Undo")
  saved = tab.stored(:local, "yearbook")
  path = swipes[each(0..swipes.size)]
  for slider in sliders(tab) {
    (width, value) = (tab.bounding_box(slider).width, tab.value(slider))
    thumb = if slider.ends_with(", to") { width - 8.0 } else { 8.0 }
    for x in [thumb, width / 2.0] {
      scroll_until(tab, slider, 600.0)
      always(
        () => tab.stored(:local, "yearbook") == saved and tab.texts(css("output")) == ["Age 7"],
        () => drag(tab, :finger, slider, x, path),
      )

      expect tab.value(slider) == value
    }
  }

  tab.click("Redo")
  expect saved_book(tab) == redone and tab.is_disabled("Redo")
  for _ in 0..2 { tab.click("Undo") }
  expect saved_book(tab) == Yearbook() and tab.is_disabled("Undo")
}

test "whatever she picks, wherever she has scrolled, it's in view with the top of its card" {
  set_time_limit(240s)

  // The first pupil's card is taller than any of these windows.
  var class = Class(40, 1)
  for other in 1..12 { class.add_tie(tie(:rivals, 0, other, 7, 80)) }
  tab = open_with(Yearbook { class })
  (width, height) = each((961, 500), (1024, 768), (1280, 650), (1920, 1080))
  tab.resize(width, height)
  for screen in ["Photograph", "Faces"] {
    tab.click(screen)
    for (who, y) in [(39, 0), (0, height - 200), (0, 0), (20, height - 200), (20, 0)] {
      name = class.pupils[who].name
      picked = css(if screen == "Faces" { ".portrait" } else { "figcaption .name" }, text: name)
      scroll_until(tab, picked, F64(y + 10))
      tab.click(picked)
      for target in [picked, "Back to the class", "Name", "Reroll"] {
        expect is_in_view(tab, target, height)
      }

      // She reads to the end of the card before she picks the next.
      tab.scroll_by("Name", 0.0, 3000.0)
      if not is_in_view(tab, "Your notes", height) { tab.scroll_by(css("html"), 0.0, 3000.0) }
      expect is_in_view(tab, "Your notes", height)
    }
  }

  tab.click(css(".portrait", text: class.pupils[0].name))
  tab.click(css(".ties li:last-child .link"))
  expect tab.value("Name") == class.pupils[11].name and is_in_view(tab, "Back to the class", height)
}
