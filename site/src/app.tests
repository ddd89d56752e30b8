import test_tabs { css, open_tab }
import ./fixtures { book_of_four, tie }
import ./rules/class { Class }
import ./ui/helpers { is_in_view, names, open_with, save, saved_book, scroll_until }
import ./yearbook { Yearbook }

with test_tabs

test "the README's example runs as it's shown" {
  set_time_limit(120s)
  tab = open_tab("/")
  before = names(tab)
  expect before.size == 24 and tab.texts(css("figcaption h2")) == ["Larkfield School, 1954"]
  for target in ["Ambrose Abara", "Lock", "Reroll 23 unlocked"] { tab.click(target) }
  expect names(tab).filter(name => before.has(name)) == ["Ambrose Abara"]
  expect saved_book(tab).class.pupils[0].nature == Yearbook().class.pupils[0].nature
  tab.type("Age", "80")
  expect tab.texts(css("figcaption h2")) == ["Larkfield School, 2027"]
  file = save(tab, "The photograph at 80, as SVG")
  expect tab.downloads().map(it => it.name) == ["class-at-80.svg"]
  expect file.contains("Larkfield School, 2027") and names(tab).all(name => file.contains(name))
}

test "nothing runs off the side of a phone" {
  set_time_limit(120s)
  tab = open_tab("/")
  tab.resize(360, 740)
  tab.type("Class size", "12")
  for name in ["Faces", "Album", "Photograph"] {
    tab.click(name)
    expect not tab.overflows_horizontally(css("html"))
  }
}

test "pressing things at random breaks nothing" {
  set_time_limit(120s)
  tab = open_tab("/")
  tab.type("Class size", "6")
  tab.run_random_steps(60)
}

test "a button that can be pressed again keeps the focus" {
  set_time_limit(120s)
  tab = open_with(book_of_four())
  tab.click("Faces")
  tab.click(css(".faces li:first-child .portrait"))
  button = css(
    each(
      ".timeline > button",
      ".toolbar .primary",
      ".choices button:first-child",
      ".choices button:last-child",
      ".faces li:first-child .icon:first-child",
      ".faces li:first-child .icon:last-child",
    )
  )

  tab.press_in(button, "enter")
  expect tab.is_focused(button)
  tab.press("enter")
  expect tab.is_focused(button)
}

test "whatever she picks, wherever she has scrolled, it's in view with the top of its card" {
  set_time_limit(240s)

  // The first pupil's card is taller than any of these windows.
  var class = Class(40, 1)
  for other in 1..12 { class.add_tie(tie(:rivals, 0, other, 7, 80)) }
  tab = open_with(Yearbook { class })
  (width, height) = each((961, 500), (1024, 768), (1280, 650), (1920, 1080))
  tab.resize(width, height)
  for screen in ["Photograph", "Faces"] {
    tab.click(screen)
    for (who, y) in [(39, 0), (0, height - 200), (0, 0), (20, height - 200), (20, 0)] {
      name = class.pupils[who].name
      picked = css(if screen == "Faces" { ".portrait" } else { "figcaption .name" }, text: name)
      scroll_until(tab, picked, F64(y + 10))
      tab.click(picked)
      for target in [picked, "Back to the class", "Name", "Reroll"] {
        expect is_in_view(tab, target, height)
      }

      // She reads to the end of the card before she picks the next.
      tab.scroll_by("Name", 0.0, 3000.0)
      if not is_in_view(tab, "Your notes", height) { tab.scroll_by(css("html"), 0.0, 3000.0) }
      expect is_in_view(tab, "Your notes", height)
    }
  }

  tab.click(css(".portrait", text: class.pupils[0].name))
  tab.click(css(".ties li:last-child .link"))
  expect tab.value("Name") == class.pupils[11].name and is_in_view(tab, "Back to the class", height)
}
