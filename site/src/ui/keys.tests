import test_tabs { open_tab }
import ./helpers { name_of, names }

with test_tabs

test "the keys act on the chosen pupil, and respect a lock" {
  tab = open_tab("/")
  tab.press("r")
  expect tab.is_disabled("Undo")
  tab.click(name_of(4))
  tab.press("l")
  tab.press("r")
  expect tab.value("Name") == name_of(4)
  tab.press("l")
  tab.press("r")
  expect not names(tab).has(name_of(4))
  tab.press("ctrl+z")
  expect tab.value("Name") == name_of(4)
  tab.press("ctrl+shift+z")
  expect not names(tab).has(name_of(4))
  tab.press("escape")
  expect tab.value("Class size") == "24"
}

test "an R in a name is only a letter" {
  tab = open_tab("/")
  tab.click(name_of(4))
  tab.press_in("Name", "r")
  expect names(tab).has(name_of(4))
}
