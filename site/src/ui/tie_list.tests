import json
import test_tabs { BrowserTab, css, open_tab }
import ../fixtures { barnaby, enid, marriage, tie, wilf, zora }
import ../yearbook { Yearbook }
import ./helpers { open_tied, pick, save, saved_book, ties_shown }

with test_tabs

fn add_tie(tab: BrowserTab, owner: Str, kind: Str, classmate: Str, from: Str, to: Str) {
  pick(tab, owner)
  tab.click("Add a tie")
  tab.type("Tie", kind)
  tab.type("Classmate", classmate)
  tab.type("From age", from)
  tab.type("To age", to)
  tab.click("Add the tie")
}

fn locked(tab: BrowserTab) -> List<Text> {
  saved_book(tab).class.pupils.filter(it => it.is_locked).map(it => Text(it.name))
}

// The lines that follow their name and their story in the cast list.
fn cast_entry(tab: BrowserTab, name: Str) -> List<Text> {
  cast = save(tab, "The cast list, with your notes")
  entries = cast.split_text("\n\n").list()
  entry = entries.first_where(it => it.starts_with(name)) else panic("they're listed")
  entry.lines()[4..].map(line => Text(line))
}

test "a tie locks both, shows on both cards and in the cast list, and follows a rename" {
  set_time_limit(120s)
  tab = open_tab("/")
  add_tie(tab, "Wilf Thackray", "Married", "Margot Wren", "25", "49")
  expect locked(tab) == ["Wilf Thackray", "Margot Wren"]
  expect ties_shown(tab) == ["Married to Margot Wren, 25 to 49"]
  expect cast_entry(tab, "Wilf Thackray") == ties_shown(tab)
  tab.click(css(".ties .link"))
  expect tab.value("Name") == "Margot Wren" and tab.is_focused(css(".panel.pupil"))
  expect ties_shown(tab) == ["Married to Wilf Thackray, 25 to 49"]
  expect cast_entry(tab, "Margot Wren") == ties_shown(tab)
  tab.type("Name", "Margot Thackray")
  tab.press("enter")
  tab.click(css(".ties .link"))
  expect ties_shown(tab) == ["Married to Margot Thackray, 25 to 49"]
  expect cast_entry(tab, "Wilf Thackray") == ties_shown(tab)
  for _ in 0..2 { tab.click("Undo") }
  expect saved_book(tab) == Yearbook() and ties_shown(tab).is_empty()
}

test "a tie that breaks a rule is refused with the reason" {
  set_time_limit(120s)
  tab = open_tied([marriage])
  before = saved_book(tab)
  wilf_is_taken = "Wilf Thackray is already married to Margot Wren from 25 to 49."
  margot_is_taken = "Margot Wren is already married to Wilf Thackray from 25 to 49."
  no_such_age = "Give each age as a whole number from 7 to 80."
  for (owner, kind, classmate, from, to, reason) in [
    ("Wilf Thackray", "Married", "Pearl Stroud", "49", "60", wilf_is_taken),
    ("Pearl Stroud", "Married", "Ned Crake", "17", "30", "Nobody can marry before 18."),
    ("Pearl Stroud", "Rivals", "Ned Crake", "40", "30", "A tie can't end before it starts."),
    ("Wilf Thackray", "Married", "Margot Wren", "30", "35", wilf_is_taken),
    ("Pearl Stroud", "Married", "Margot Wren", "18", "25", margot_is_taken),
    ("Pearl Stroud", "Rivals", "Ned Crake", "6", "30", no_such_age),
    ("Pearl Stroud", "Rivals", "Ned Crake", "7", "", no_such_age),
    ("Pearl Stroud", "Rivals", "Choose…", "7", "30", "Choose a classmate."),
  ] {
    add_tie(tab, owner, kind, classmate, from, to)
    expect tab.texts(css(".ties .danger")) == [reason]
    expect saved_book(tab) == before and tab.is_disabled("Undo")
    tab.click("Cancel")
  }
}

test "a card lists its ties earliest first, and one can't be changed to overlap another" {
  set_time_limit(120s)
  tab = open_tied([marriage])
  add_tie(tab, "Wilf Thackray", "Married", "Pearl Stroud", "50", "80")
  add_tie(tab, "Wilf Thackray", "Rivals", "Margot Wren", "30", "80")
  tab.click("Change: Married to Margot Wren, 25 to 49")
  tab.type("To age", "50")
  tab.click("Save the tie")
  expect tab.is_visible("Wilf Thackray is already married to Pearl Stroud from 50 to 80.")
  tab.click("Cancel")
  expect ties_shown(tab) == [
    "Married to Margot Wren, 25 to 49",
    "Rivals with Margot Wren, 30 to 80",
    "Married to Pearl Stroud, 50 to 80",
  ]
  expect cast_entry(tab, "Wilf Thackray") == ties_shown(tab)
}

test "changing a tie locks both, removing it unlocks nobody, and each is one step" {
  set_time_limit(120s)
  tab = open_tied([marriage])
  pick(tab, "Margot Wren")
  tab.click("Unlock")
  unlocked = saved_book(tab)
  tab.click("Change: Married to Wilf Thackray, 25 to 49")
  tab.type("Tie", "Best friends")
  tab.type("From age", "9")
  tab.click("Save the tie")
  changed = saved_book(tab)
  tab.click("Remove: Best friends with Wilf Thackray, 9 to 49")
  expect ties_shown(tab).is_empty() and locked(tab) == ["Wilf Thackray", "Margot Wren"]
  for earlier in [changed, unlocked] {
    tab.click("Undo")
    expect saved_book(tab) == earlier
  }
}

test "a tie can be made by keyboard, and a letter in its lists is no shortcut" {
  set_time_limit(120s)
  tab = open_tab("/")
  tab.press_in("Wilf Thackray", "enter")
  tab.press("t")
  expect tab.is_focused("Tie")
  for key in ["r", "tab", "r", "l", "escape"] { tab.press(key) }
  expect saved_book(tab) == Yearbook() and tab.is_focused("Add a tie")
  tab.press("enter")
  tab.type("Classmate", "Ned Crake")
  tab.press_in("To age", "enter")
  expect ties_shown(tab) == ["Best friends with Ned Crake, 7 to 80"] and tab.is_focused("Add a tie")
}

test "a tie is checked against one that another tab has only just saved" {
  set_time_limit(120s)
  tab = open_tab("/")
  var theirs = Yearbook()
  theirs.class.add_tie(marriage)
  tab.store(:local, "yearbook", json.encode(theirs), is_heard: false)
  add_tie(tab, "Pearl Stroud", "Married", "Wilf Thackray", "30", "40")
  expect tab.is_visible("Wilf Thackray is already married to Margot Wren from 25 to 49.")
  expect saved_book(tab) == theirs
}

// The reason and both buttons are wholly within the card, which ends at the foot of the screen.
fn expect_refusal_in_view(tab: BrowserTab, submit: Str) {
  card = tab.bounding_box(css(".panel.pupil"))
  for target in [css(".ties .danger"), Text(submit), Text("Cancel")] {
    box = tab.bounding_box(target)
    expect card.y <= box.y and box.y + box.height <= min(card.y + card.height, 844.0)
  }
}

test "on a phone, the reason for a refusal comes into view with both buttons, every time" {
  set_time_limit(120s)
  tab = open_tied([
    marriage,
    tie(:best_friends, wilf, barnaby, 7, 80),
    tie(:rivals, wilf, enid, 7, 80),
    tie(:rivals, wilf, zora, 7, 80),
  ])

  tab.resize(390, 844)
  add_tie(tab, "Wilf Thackray", "Married", "Ada Duarte", "30", "80")
  expect tab.is_visible("Wilf Thackray is already married to Margot Wren from 25 to 49.")
  expect_refusal_in_view(tab, "Add the tie")
  tab.scroll_by(css(".panel.pupil"), 0.0, -1000.0)
  tab.press_in("To age", "enter")
  expect_refusal_in_view(tab, "Add the tie")

  tab.click("Cancel")
  tab.click("Change: Married to Margot Wren, 25 to 49")
  tab.type("From age", "17")
  tab.press("enter")
  expect_refusal_in_view(tab, "Save the tie")
}
