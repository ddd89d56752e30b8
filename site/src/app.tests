import json
import test_tabs { BrowserTab, css, open_blank_tab, open_tab, wait }
import ./rules/class { Class }
import ./ui/helpers { names, open_with }
import ./yearbook { Yearbook }

with test_tabs

test "the slider and its stops choose the year" {
  tab = open_tab("/")
  expect tab.texts(css("figcaption h2")) == ["Larkfield School, 1954"]
  tab.type("Age", "33")
  expect tab.texts(css(".chalk")) == ["Age 33", "1980"]
  tab.click("Age 80: The last reunion")
  expect tab.value("Age") == "80" and tab.texts(css("figcaption h2")) == ["Larkfield School, 2027"]
  expect tab.count(css(".person")) == 24 and tab.count(css("figcaption .name")) == 24
}

test "the years play until they're paused, taken in hand or over" {
  tab = open_tab("/")
  tab.click("Play the years")
  wait(1s)
  tab.click("Pause")
  wait(5s)
  expect tab.value("Age") == "9"
  tab.click("Play the years")
  tab.type("Age", "78")
  wait(5s)
  expect tab.value("Age") == "78"
  tab.click("Play the years")
  wait(5s)
  expect tab.value("Age") == "80"
  tab.click("Play the years")
  expect tab.value("Age") == "7"
}

test "nothing runs off the side of a phone" {
  set_time_limit(120s)
  tab = open_tab("/")
  tab.resize(360, 740)
  tab.type("Class size", "12")
  for name in ["Faces", "Album", "Photograph"] {
    tab.click(name)
    expect not tab.overflows_horizontally(css("html"))
  }
}

test "pressing things at random breaks nothing" {
  set_time_limit(120s)
  tab = open_tab("/")
  tab.type("Class size", "6")
  tab.run_random_steps(60)
}

test "the key that plays the years also pauses them" {
  tab = open_tab("/")
  tab.press_in("Play the years", "enter")
  wait(1s)
  tab.press("enter")
  wait(2s)
  expect tab.value("Age") == "9"
}

test "a button that can be pressed again keeps the focus" {
  set_time_limit(120s)
  tab = open_with(Yearbook { class: Class(4, 1) })
  tab.click("Faces")
  tab.click(css(".faces li:first-child .portrait"))
  button = css(
    each(
      ".timeline > button",
      ".toolbar .primary",
      ".choices button:first-child",
      ".choices button:last-child",
      ".faces li:first-child .icon:first-child",
      ".faces li:first-child .icon:last-child",
    )
  )

  tab.press_in(button, "enter")
  expect tab.is_focused(button)
  tab.press("enter")
  expect tab.is_focused(button)
}

const notice = "Your saved class couldn't be read, so the page went back to the first class."

fn open_on(saved: Str) -> BrowserTab {
  tab = open_blank_tab()
  tab.store(:local, "yearbook", saved)
  tab.visit("/")
  tab
}

// Takes the notice's offer, and returns what's in each file.
fn rescue(tab: BrowserTab) -> List<Text> {
  earlier = tab.downloads().size
  tab.click("Download what was saved")
  tab.downloads()[earlier..].map(file => file.text())
}

test "a save that's cut short is offered back, even after a reroll, until she dismisses it" {
  good = json.encode(Yearbook { class: Class(6, 1) })
  cut = good[..good.size - 40]
  tab = open_on(cut)
  expect tab.is_visible(notice) and names(tab).size == 24 and names(tab)[3] == "Pearl Stroud"
  tab.click("Reroll everyone")
  expect rescue(tab) == [cut] and tab.is_visible(notice)
  tab.click("Dismiss")
  expect not tab.is_visible(notice)
  tab.reload()
  expect not tab.is_visible(notice)
}
