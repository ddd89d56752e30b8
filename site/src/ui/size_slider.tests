import test_tabs { css, open_tab }
import ../yearbook { Yearbook }
import ./helpers { name_of, names, saved_book }

with test_tabs

test "sliding the size down and back up brings the same people back" {
  tab = open_tab("/")
  before = names(tab)
  tab.type("Class size", "9")
  expect names(tab).size == 9 and tab.count(css(".person")) == 9
  expect tab.texts(css(".size b")) == ["9"]
  tab.type("Class size", "30")
  larger = names(tab)
  expect larger.size == 30 and before.all(name => larger.has(name))
  tab.click("Undo")
  expect names(tab).size == 9
  tab.click("Undo")
  expect names(tab) == before and tab.is_disabled("Undo")
  tab.click("Redo")
  tab.click("Redo")
  expect names(tab) == larger
}

test "the size slider still brings people back after a change of age or screen" {
  tab = open_tab("/")
  tab.type("Class size", "10")
  tab.type("Age", "50")
  tab.click("Faces")
  tab.type("Class size", "24")
  expect saved_book(tab) == Yearbook()
}

test "the size slider brings new faces after a letter of the school's name" {
  tab = open_tab("/")
  first = Yearbook().class.pupils
  tab.type("Class size", "10")
  tab.press_in("School", "s")
  tab.type("Class size", "24")
  pupils = saved_book(tab).class.pupils
  expect pupils.size == 24 and pupils[..10] == first[..10]
  expect not pupils[10..].any(pupil => first.any(it => it.nature == pupil.nature))
  for _ in 0..3 {
    expect saved_book(tab) != Yearbook()
    tab.click("Undo")
  }

  expect saved_book(tab) == Yearbook() and tab.is_disabled("Undo")
}

test "the size slider stops at the number who are locked" {
  tab = open_tab("/")
  for who in 0..6 {
    tab.click(name_of(who))
    tab.click("Lock")
  }

  tab.click("Back to the class")
  tab.type("Class size", "6")
  tab.type("Class size", "4")
  expect names(tab).size == 6 and tab.value("Class size") == "6"
  expect tab.is_disabled("Everyone is locked")
}
