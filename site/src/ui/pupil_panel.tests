import json
import test_tabs { BrowserTab, css, open_tab }
import ../fixtures { book_of_four }
import ../life/aging
import ../yearbook { Yearbook }
import ./helpers { first_name, last_mark, name_of, names, open_with, person, saved_book }

with test_tabs

// Returns the outlines of somebody's last twenty marks, which are all on their face.
fn face_of(tab: BrowserTab, name: Str) -> List<Text?> {
  List.filled_by(20, i => {
    tab.attribute(css("{person(name)} > g:nth-child(2) > path:nth-last-child({i + 1})"), "d")
  })
}

test "rerolling one pupil leaves every other face as it was drawn" {
  tab = open_tab("/")
  tab.type("Class size", "6")
  others = names(tab).filter(name => name != name_of(3))
  before = others.map(name => face_of(tab, name))
  tab.click(name_of(3))
  tab.click("Reroll")
  newcomers = names(tab).filter(name => not others.has(name))
  expect newcomers == [tab.value("Name")] and newcomers != [name_of(3)]
  expect others.map(name => face_of(tab, name)) == before and before[0] != before[1]
  tab.click("Undo")
  expect tab.value("Name") == name_of(3)
}

test "a locked face comes through every other change" {
  tab = open_tab("/")
  name = name_of(20)
  before = face_of(tab, name)
  tab.click(name)
  tab.click("Lock")
  expect tab.is_disabled("Reroll") and tab.count(css(".padlock")) == 1
  tab.click("Back to the class")
  tab.click("Reroll 23 unlocked")
  tab.click("Girls")
  tab.click("Boys")
  tab.type("Face, from", "100")
  tab.type("Class size", "4")
  expect names(tab).size == 4 and face_of(tab, name) == before
}

test "a new name reaches the caption, and locks its owner" {
  tab = open_tab("/")
  tab.click(name_of(0))
  tab.type("Name", " Jane  Eyre")
  tab.press("enter")
  expect names(tab).has("Jane Eyre") and not names(tab).has(name_of(0))
  expect tab.value("Name") == "Jane Eyre" and tab.is_visible("Unlock")
  tab.click("Undo")
  expect tab.value("Name") == name_of(0) and tab.is_visible("Lock") and tab.is_disabled("Undo")
}

test "a name that's taken or blank is refused, and doesn't follow her to the next pupil" {
  tab = open_tab("/")
  before = names(tab)
  tab.click(name_of(0))
  tab.type("Name", name_of(1))
  tab.press("enter")
  expect tab.texts(css(".panel .danger")) == ["Somebody in the class already has that name."]
  tab.type("Name", " ")
  tab.press("enter")
  expect tab.texts(css(".panel .danger")) == ["A name can't be blank."]
  tab.click(name_of(2))
  expect tab.value("Name") == name_of(2) and tab.count(css(".panel .danger")) == 0
  expect names(tab) == before
}

test "a name that's left half typed goes to the pupil it was typed for" {
  tab = open_tab("/")
  tab.click(name_of(0))

  // It's as wide as his own name, or saving it would move the caption from under the next click.
  tab.type("Name", "Abara Ambrose")
  tab.click(name_of(2))
  expect saved_book(tab).class.pupils[..3].map(pupil => Text(pupil.name))
    == ["Abara Ambrose", name_of(1), name_of(2)]
  expect tab.value("Name") == name_of(2)
}

test "notes are kept with their pupil, and protect them from a reroll" {
  tab = open_tab("/")
  tab.click(name_of(5))
  tab.type("Your notes", "The narrator?")
  tab.click(name_of(6))
  expect tab.value("Your notes") == ""
  tab.click("Reroll 23 unlocked")
  tab.reload()
  tab.click(name_of(5))
  expect tab.value("Your notes") == "The narrator?"
}

test "the card tells this pupil's story, and its portraits go to their years" {
  tab = open_tab("/")
  nature = saved_book(tab).class.pupils[7].nature
  story = story_of(saved_book(tab).class.pupils[7].plot())
  tab.click(name_of(7))
  tab.click("See {name_of(7)} at 60")
  expect tab.value("Age") == "60"
  lines = tab.texts(css("dd"))
  expect lines[1..] == [story.at_seven, story.later, story.secret]
  expect lines[0].starts_with("{aging.looks_at(nature, 60).height_cm.to_fixed(0)} cm.")
}

test "the card closes when Undo takes its pupil out of the class" {
  tab = open_tab("/")
  tab.type("Class size", "25")
  tab.click(saved_book(tab).class.pupils[24].name)
  tab.click("Undo")
  expect tab.value("Class size") == "24"
}

test "each of the card's nine portraits is this pupil at its own age" {
  tab = open_tab("/")
  tab.click(name_of(7))
  for i, reunion in Reunion.all {
    drawn = tab.attribute(css(".life button:nth-child({i + 1}) path:last-child"), "d")
    expect drawn == last_mark(7, reunion.age)
  }
}

test "a pupil whom she names and then sets out to lock outlasts a reroll" {
  tab = open_tab("/")
  tab.click(name_of(0))
  tab.type("Name", "Jane Eyre")
  if tab.is_visible("Lock") { tab.click("Lock") }
  tab.click(css(".toolbar .primary"))
  expect names(tab).has("Jane Eyre")
}

// A field hears that she has left it between her aiming at a button and the button's press.
test "whatever she has just typed, a lock button does what it said it would" {
  set_time_limit(120s)
  tab = open_with(book_of_four())
  pupil = saved_book(tab).class.pupils[0]
  tab.click("Faces")
  tab.click(pupil.name)
  tab.type(each("Name", "Your notes"), each("Pip", ""))
  says_lock = tab.is_visible("Lock")
  tab.click(css(each(".choices button:first-child", ".faces li:first-child .icon:first-child")))
  expect saved_book(tab).class.pupils[0].is_locked == says_lock
}

test "a pupil whom she's writing about is safe from a reroll, even if the name is refused" {
  set_time_limit(120s)
  tab = open_with(book_of_four())
  pupils = saved_book(tab).class.pupils
  tab.click(pupils[0].name)
  tab.type(each("Name", "Your notes"), each("Pip", "Pip".repeat(11), Text(pupils[1].name)))
  tab.click(css(".toolbar .primary"))
  expect saved_book(tab).class.pupils[0].nature == pupils[0].nature
}

test "a card that Undo has closed doesn't open again for the next newcomer" {
  tab = open_with(book_of_four())
  tab.type("Class size", "5")
  tab.click(saved_book(tab).class.pupils[4].name)
  tab.click("Undo")
  tab.type("Class size", "5")
  expect tab.count(css(".pupil")) == 0 and tab.value("Class size") == "5"
}

test "however somebody leaves the class, nobody is picked out in their place" {
  (tab, other) = (open_with(book_of_four()), open_tab("/"))
  resizer = each(tab, other)
  resizer.type("Class size", "5")
  newcomer = saved_book(tab).class.pupils[4].name
  if each(true, false) { tab.click(newcomer) } else { tab.hover(newcomer) }
  expect tab.count(css(".lit")) == 1
  resizer.press("ctrl+z")
  other.type("Class size", "6")
  expect names(tab).size == 6 and tab.count(css(".pupil")) == 0

  // In a real browser, another name slides under the resting pointer, and so lights its owner.
  under_pointer = tab.texts(css(".name:hover"))
  expect tab.count(css(".lit")) == under_pointer.size
  expect under_pointer.all(name => tab.count(css("{person(name)}.lit")) == 1)
}

test "a name that was saved with a semicolon stays, with no complaint, but can't be built on" {
  tab = open_tab("/")
  tab.store(:local, "yearbook", json.encode(Yearbook()).replace("Pearl Stroud", "Bell; Zoë"))
  tab.click("Bell; Zoë")
  expect tab.count(css(".panel .danger")) == 0
  tab.type("Name", "Bell; Zoë Ann")
  tab.press("enter")
  expect tab.count(css(".panel .danger")) == 1
  tab.reload()
  expect names(tab)[3] == "Bell; Zoë"
}

test "a name's length is judged before its semicolon, and 32 characters with a comma are saved" {
  tab = open_tab("/")
  tab.click("Ambrose Abara")
  for (name, reason) in [
    ("Wilhelmina Featherstonehaugh; Jr.", "That name is too long for the caption."),
    (
      "Wilhelmina Featherstonehaugh; Jr",
      "A name can't have a semicolon, since the caption uses those to part names.",
    ),
  ] {
    tab.type("Name", name)
    tab.press("enter")
    expect tab.texts(css(".panel .danger")) == [reason] and first_name(tab) == "Ambrose Abara"
  }

  tab.type("Name", "Wilhelmina Featherstonehaugh, Jr")
  tab.press("enter")
  expect first_name(tab) == "Wilhelmina Featherstonehaugh, Jr"
  expect tab.count(css(".panel .danger")) == 0
}
