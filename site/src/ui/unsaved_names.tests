import json
import random
import test_tabs { BrowserTab, css, open_tab }
import ../rules/class { Class }
import ../yearbook { Yearbook }
import ./helpers { first_name, names, open_with, pick, saved_book }

with test_tabs

const not_saved = "This name isn't saved"

test "a name that was refused and is now free is saved by Enter, or by leaving the field" {
  set_time_limit(120s)
  tab = open_tab("/")
  tab.click("Ambrose Abara")
  tab.type("Name", "Orla Nakamura")
  tab.press("enter")
  expect tab.texts(css(".panel .danger")) == ["Somebody in the class already has that name."]
  tab.click("Reroll 23 unlocked")
  expect tab.value("Name") == "Orla Nakamura" and tab.count(css(".panel .danger")) == 0
  expect names(tab).has("Ambrose Abara") and not names(tab).has("Orla Nakamura")
  was_flagged = tab.is_visible(not_saved)
  tab.click("Name")
  tab.press(each("enter", "tab"))
  expect names(tab).has("Orla Nakamura") and not names(tab).has("Ambrose Abara")
  expect was_flagged and not tab.is_visible(not_saved)
  tab.reload()
  pick(tab, "Orla Nakamura")
  expect tab.value("Name") == "Orla Nakamura" and not tab.is_visible(not_saved)
  cast = helpers.save(tab, "The cast list, with your notes")
  expect cast.split_text("\n\n").list()[1].starts_with("Orla Nakamura\n")
}

type Freeing = reroll_all | reroll_on_sheet | reroll_on_card | rename | undo | shrink | other_tab

fn pick_face(tab: BrowserTab, who: Int) {
  tab.click(css(".faces li:nth-child({who + 1}) .portrait"))
}

fn enter_name(tab: BrowserTab, who: Int, name: Str) {
  pick_face(tab, who)
  tab.type("Name", name)
  tab.press("enter")
}

// Opens a class of five on Faces, where the first has just been refused the last one's name, Pip.
fn open_refused() -> BrowserTab {
  var class = Class(5, 1)
  class.set_locked(0, true)
  tab = open_with(Yearbook { class })
  tab.click("Faces")
  enter_name(tab, 4, "Pip")
  tab.click("Unlock")
  enter_name(tab, 0, "Pip")
  tab
}

test "however a name is freed, it stays in the field, unsaved and marked, until she saves it" {
  set_time_limit(120s)
  tab = open_refused()
  was = first_name(tab)
  match each(Freeing.all) {
    :reroll_all => tab.click(css(".toolbar .primary"))
    :reroll_on_sheet => tab.click("Reroll Pip")
    :reroll_on_card => {
      pick_face(tab, 4)
      tab.click("Reroll")
    }
    :rename => enter_name(tab, 4, "Jo")
    :undo => for _ in 0..2 { tab.click("Undo") }
    :shrink => {
      tab.click("Back to the class")
      tab.type("Class size", "4")
    }
    :other_tab => {
      tab.click("Faces")
      open_tab("/").click(css(".toolbar .primary"))
    }
  }

  for screen in ["Album", "Faces"] { tab.click(screen) }
  pick_face(tab, 0)
  expect first_name(tab) == was and tab.count(css(".panel .danger")) == 0
  expect tab.value("Name") == "Pip" and tab.is_visible(not_saved)
  tab.focus("Name")
  if each(true, false) { tab.press("enter") } else { tab.click("Faces") }
  expect first_name(tab) == "Pip" and tab.value("Name") == "Pip" and not tab.is_visible(not_saved)
  tab.click("Undo")
  expect first_name(tab) == was and tab.value("Name") == was and not tab.is_visible(not_saved)
}

test "whatever she does, a card has the saved name, or else says that it hasn't" {
  set_time_limit(120s)
  tab = open_refused()
  var rng = random.new(each(0..6))
  for _ in 0..30 {
    who = rng.below(5)
    own = saved_book(tab).class.pupils[who].name
    pick_face(tab, who)
    match rng.below(8) {
      0..=3 => tab.type("Name", [Text("Pip"), " Pip ", "{own} ", " ", "A; B"][rng.below(5)])
      4 => if tab.is_enabled("Undo") { tab.click("Undo") }
      5 => for key in ["l", "r"] { tab.press(key) }
      else => tab.focus("Name")
    }

    tab.press(["enter", "tab"][rng.below(2)])
    pick_face(tab, who)
    is_saved = tab.value("Name") == saved_book(tab).class.pupils[who].name
    expect tab.is_visible(not_saved) == not is_saved
  }
}

test "Escape, a reload or a reroll of its owner drops a name that isn't saved" {
  set_time_limit(120s)
  tab = open_refused()
  was = first_name(tab)
  tab.click("Reroll Pip")
  match each(0..3) {
    0 => tab.press_in("Name", "escape")
    1 => tab.reload()
    else => for button in ["Unlock", "Reroll", "Undo"] { tab.click(button) }
  }

  tab.click("Faces")
  pick_face(tab, 0)
  expect first_name(tab) == was and tab.value("Name") == was and not tab.is_visible(not_saved)
}

test "passing through the field changes nothing, even if the saved name is untidy" {
  tab = open_tab("/")
  tab.store(:local, "yearbook", json.encode(Yearbook()).replace("Ambrose Abara", "Ambrose  Abara"))
  tab.click("Ambrose Abara")
  for key in ["enter", "tab"] { tab.press_in("Name", key) }
  expect first_name(tab) == "Ambrose  Abara" and tab.is_disabled("Undo")
}

test "each name that she enters is a step, and extra spaces leave none unsaved" {
  tab = open_tab("/")
  tab.click("Ambrose Abara")
  for name in [" Pip ", "Jo", "Jo "] {
    tab.type("Name", name)
    tab.press("enter")
    expect tab.value("Name") == name.trim() and not tab.is_visible(not_saved)
  }

  tab.click("Undo")
  expect first_name(tab) == "Pip"
}

test "saying that a name isn't saved moves nothing on the card, and covers nothing" {
  set_time_limit(120s)
  tab = open_tab("/")
  tab.resize(each(320, 1024), 768)
  tab.click("Ambrose Abara")
  before = tab.bounding_box("Reroll")
  tab.type("Name", "Pip")
  expect tab.bounding_box("Reroll") == before
  expect not tab.bounding_box(css(".unsaved")).overlaps(tab.bounding_box("Back to the class"))
}
