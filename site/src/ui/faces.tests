import test_tabs { css, open_tab }
import ./helpers { is_in_view, last_mark, name_of, saved_book, scroll_until }

with test_tabs

test "the sheet locks and rerolls one face at a time" {
  tab = open_tab("/")
  tab.click("Faces")
  before = tab.texts(css(".portrait"))
  expect before == List.filled_by(24, name_of)
  tab.click("Lock {name_of(1)}")
  expect tab.is_disabled("Reroll {name_of(1)}")
  tab.click("Reroll {name_of(2)}")
  after = tab.texts(css(".portrait"))
  expect after[..2] == before[..2] and after[2] != before[2] and after[3..] == before[3..]
  tab.click("Lock {name_of(1)}")
  expect tab.is_visible("Reroll everyone")
}

test "the sheet shows each pupil at the age on the slider" {
  tab = open_tab("/")
  tab.click("Faces")
  tab.type("Age", "47")
  for who in [0, 9, 23] {
    drawn = tab.attribute(css(".faces li:nth-child({who + 1}) .bust path:last-child"), "d")
    expect drawn == last_mark(who, 47)
  }
}

test "on a laptop, the last face's card opens in view, and the face stays there" {
  set_time_limit(120s)
  tab = open_tab("/")
  (width, height, size) = each((1024, 768, "24"), (1366, 768, "40"), (1280, 650, "24"))
  tab.resize(width, height)
  tab.type("Class size", size)
  tab.click("Faces")
  face = css(".faces li:last-child .portrait")
  scroll_until(tab, face, 0.0)
  tab.click(face)
  for target in [Text("Name"), Text("Lock"), Text("Reroll"), face] {
    expect is_in_view(tab, target, height)
  }

  tab.scroll_by("Name", 0.0, 2000.0)
  expect is_in_view(tab, "Your notes", height) and is_in_view(tab, face, height)
  tab.type("Your notes", "Did it.")
  expect saved_book(tab).class.pupils.last()?.notes == "Did it."
}
