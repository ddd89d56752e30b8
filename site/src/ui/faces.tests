import test_tabs { css, open_tab }
import ./helpers { last_mark, name_of }

with test_tabs

test "the sheet locks and rerolls one face at a time" {
  tab = open_tab("/")
  tab.click("Faces")
  before = tab.texts(css(".portrait"))
  expect before == List.filled_by(24, name_of)
  tab.click("Lock {name_of(1)}")
  expect tab.is_disabled("Reroll {name_of(1)}")
  tab.click("Reroll {name_of(2)}")
  after = tab.texts(css(".portrait"))
  expect after[..2] == before[..2] and after[2] != before[2] and after[3..] == before[3..]
  tab.click("Lock {name_of(1)}")
  expect tab.is_visible("Reroll everyone")
}

test "the sheet shows each pupil at the age on the slider" {
  tab = open_tab("/")
  tab.click("Faces")
  tab.type("Age", "47")
  for who in [0, 9, 23] {
    drawn = tab.attribute(css(".faces li:nth-child({who + 1}) .bust path:last-child"), "d")
    expect drawn == last_mark(who, 47)
  }
}
