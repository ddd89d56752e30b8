import test_tabs { css, open_tab, wait }

with test_tabs

test "the slider and its stops choose the year" {
  tab = open_tab("/")
  expect tab.texts(css("figcaption h2")) == ["Larkfield School, 1954"]
  tab.type("Age", "33")
  expect tab.texts(css(".chalk")) == ["Age 33", "1980"]
  tab.click("Age 80: The last reunion")
  expect tab.value("Age") == "80" and tab.texts(css("figcaption h2")) == ["Larkfield School, 2027"]
  expect tab.count(css(".person")) == 24 and tab.count(css("figcaption .name")) == 24
}

test "the years play until they're paused, taken in hand or over" {
  tab = open_tab("/")
  tab.click("Play the years")
  wait(1s)
  tab.click("Pause")
  wait(5s)
  expect tab.value("Age") == "9"
  tab.click("Play the years")
  tab.type("Age", "78")
  wait(5s)
  expect tab.value("Age") == "78"
  tab.click("Play the years")
  wait(5s)
  expect tab.value("Age") == "80"
  tab.click("Play the years")
  expect tab.value("Age") == "7"
}

test "the key that plays the years also pauses them" {
  tab = open_tab("/")
  tab.press_in("Play the years", "enter")
  wait(1s)
  tab.press("enter")
  wait(2s)
  expect tab.value("Age") == "9"
}
