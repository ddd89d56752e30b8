import json
import test_tabs { BrowserTab, becomes_true, css, open_tab }
import ../fixtures {
  barnaby, book_of_four, enid, marriage, odd_file, pearl, tie, unruly_book, wilf, zora,
}
import ../rules/class { Class }
import ../rules/pupil { Nature }
import ../rules/ranges { Ranges, Span }
import ../yearbook { Yearbook }
import ./helpers { lock, names, open_tied, open_with, save, saved_book }

with test_tabs

const note = "She said \"never\".\nShe meant it."

const refusal =
  "class.json couldn't be opened. It's damaged, or isn't a class. Nothing has changed."

fn choose_file(tab: BrowserTab, contents: [u8]) {
  tab.add_file("class.json", "application/json", contents)
  tab.type(css("input[type=file]"), "class.json")
}

fn is_asking(tab: BrowserTab) -> Bool { tab.count(css("dialog[open]")) > 0 }

fn title(tab: BrowserTab) -> Text { tab.texts(css("figcaption h2"))[0] }

fn st_hildas() -> Text {
  var book = Yearbook { ..Yearbook(), school: "St Hilda's", first_year: 1961 }
  book.class.set_notes(pearl, note)
  class_file.write(book)
}

fn small_file() -> Text {
  class_file.write(Yearbook { class: Class(5, 2), school: "St Ann" })
}

// The cast list, and the photographs at 7, 30 and 80.
fn keepsakes_of(tab: BrowserTab) -> List<Text> {
  var files: List<Text> = [save(tab, "The cast list, with your notes")]
  for age in [7, 30, 80] {
    tab.type("Age", "{age}")
    files.push(save(tab, "The photograph at {age}, as SVG"))
  }

  files
}

test "a class that's saved in one browser is the same in another, and after a reload" {
  set_time_limit(120s)
  home = open_tab("/")
  home.type("School", "St Hilda's")
  home.type("First year", "1961")
  home.click("Pearl Stroud")
  home.type("Your notes", note)
  file = save(home, "The class, as a file to open again")
  expect file == st_hildas()

  away = open_tab("/", browser: "library")
  choose_file(away, file)
  expect not is_asking(away) and title(away) == "St Hilda's, 1961"
  expect away.value("School") == "St Hilda's" and away.value("First year") == "1961"
  away.click("Pearl Stroud")
  expect away.is_visible("Unlock") and away.value("Your notes") == note
  at_home = keepsakes_of(home)
  expect keepsakes_of(away) == at_home
  away.reload()
  expect keepsakes_of(away) == at_home
}

test "a rerolled class of 40 has the same stories after a reload, and in another browser" {
  set_time_limit(120s)
  home = open_tab("/")
  home.type("Class size", "40")
  home.click("Reroll everyone")
  file = save(home, "The class, as a file to open again")
  cast = save(home, "The cast list, with your notes")
  home.reload()
  expect save(home, "The cast list, with your notes") == cast
  away = open_tab("/", browser: "library")
  choose_file(away, file)
  expect save(away, "The cast list, with your notes") == cast
}

test "a file brings its order, ranges and intake, and each pupil's own ranges" {
  var book = unruly_book(6, 3)
  book.class.set_intake(:boys, 1)
  book.class.set_range(:skin, Span { low: 20, high: 60 })
  tab = open_with(book_of_four())
  choose_file(tab, class_file.write(book))
  expect saved_book(tab).class.pupils.map(it => Pupil { ..it, id: 0 })
    == book.class.pupils.map(it => Pupil { ..it, id: 0 })
  expect ["Class size", "Skin, from", "Skin, to", "Mischief, from"].map(it => tab.value(it))
    == ["6", "20", "60", "100"]
  expect tab.texts(css(".segmented [aria-pressed=true]")) == ["Boys"]
}

test "she's asked before locked pupils are replaced, and one Undo brings them back" {
  set_time_limit(120s)
  tab = open_tab("/")
  tab.click("Reroll everyone")
  for name in names(tab)[..2] { lock(tab, name) }
  before = saved_book(tab)
  choose_file(tab, st_hildas())
  expect tab.is_visible("2 locked pupils would be replaced.")
  tab.click("Cancel")
  expect not is_asking(tab) and saved_book(tab) == before
  choose_file(tab, st_hildas())
  tab.click("Replace the class")
  expect not is_asking(tab) and title(tab) == "St Hilda's, 1961"
  tab.click("Undo")
  expect saved_book(tab) == before and before.class.locked_count() == 2
}

test "a file that's cancelled or refused leaves Redo, and whoever is picked out" {
  tab = open_with(book_of_four())
  name = names(tab)[0]
  lock(tab, name)
  tab.click(css(".toolbar .primary"))
  tab.click("Undo")
  tab.click(name)
  before = saved_book(tab)
  choose_file(tab, each(small_file(), Text("")))
  if is_asking(tab) { tab.press("escape") }
  expect not is_asking(tab) and saved_book(tab) == before
  expect tab.is_enabled("Redo") and tab.value("Name") == name
}

test "a bad file is refused before anything is asked, and is no step for Undo" {
  set_time_limit(120s)
  tab = open_tab("/")
  lock(tab, "Ambrose Abara")
  before = saved_book(tab)
  good = st_hildas()
  pupils = (class_file.read(good) else panic("it's whole")).class.pupils
  bad_files: List<List<u8>> = [
    [],
    save(tab, "The photograph at 7, as SVG").into_bytes(),
    good.bytes[..good.size / 2].list(),
    good.replace(json.encode(pupils), json.encode(pupils[..3].list())).into_bytes(),
    [0xff, 0xd8, 0xff],
  ]

  for contents in bad_files {
    choose_file(tab, contents)
    expect tab.is_visible(refusal) and not is_asking(tab) and saved_book(tab) == before
    tab.click(css(".toast button"))
    expect becomes_true(2s, () => not tab.is_visible(refusal))
  }

  tab.click("Undo")
  expect saved_book(tab) == Yearbook() and tab.is_disabled("Undo")
}

test "opening keeps the age, picks out nobody in any tab, and can be done twice running" {
  set_time_limit(120s)
  (tab, other) = (open_with(book_of_four()), open_tab("/"))
  tab.type("Age", "44")
  other.click(names(other)[0])
  for _ in 0..2 {
    tab.click(names(tab)[0])
    expect tab.count(css(".pupil")) == 1
    choose_file(tab, small_file())
    expect title(tab) == "St Ann, 1991" and names(tab).size == 5 and tab.value("Age") == "44"
    expect [tab, other].all(it => it.count(css(".pupil, .lit")) == 0)
  }

  // Nor does her pick pass to a stranger when Undo takes the file's class away.
  tab.click(names(tab)[0])
  for _ in 0..2 { tab.click("Undo") }
  expect names(tab).size == 4 and tab.count(css(".pupil")) == 0 and tab.is_disabled("Undo")
}

test "she's asked about a lock that another tab makes just before, or while she's deciding" {
  tab = open_with(book_of_four())
  var theirs = saved_book(tab)
  theirs.class.set_locked(0, true)
  tab.store(:local, "yearbook", json.encode(theirs), is_heard: false)
  choose_file(tab, small_file())
  expect tab.is_visible("1 locked pupil would be replaced.")
  theirs.class.set_locked(1, true)
  tab.store(:local, "yearbook", json.encode(theirs), is_heard: each(true, false))
  tab.click("Replace the class")
  expect tab.is_visible("2 locked pupils would be replaced.") and saved_book(tab) == theirs
  tab.click("Replace the class")
  expect title(tab) == "St Ann, 1954"
}

test "the size slider doesn't go back to the class from before the file" {
  tab = open_with(book_of_four())
  tab.type("Class size", "6")
  choose_file(tab, small_file())
  opened = names(tab)
  tab.type("Class size", "7")
  expect opened.size == 5 and opened.all(name => names(tab).has(name))
}

test "every control still works after a file that the page would never have written" {
  set_time_limit(120s)
  tab = open_with(book_of_four())
  ranges = Ranges { skin: Span { low: 98, high: 98 }, curl: Span { low: 1, high: 2 } }
  odd_names: List<Text> = [" ", "\u{0}", "<a;\n,", "Zoë", "Zoe\u{308}"]
  choose_file(tab, odd_file([Nature { seed: 0, sex: :boy, ranges }], odd_names, ranges: ranges))
  expect title(tab) == "Larkfield School, 9999" and tab.count(css(".person")) == 5
  expect keepsakes_of(tab).all(file => file.contains("Zoë"))
  tab.click(css("figcaption p:last-child span:last-of-type .name"))
  tab.type("Name", "Pip")
  tab.click("Back to the class")
  tab.type("Class size", "7")
  tab.type("Skin, from", "50")
  tab.type("Curl, to", "50")
  for button in ["Girls", "Mixed", "Reroll 6 unlocked"] { tab.click(button) }
  tab.reload()
  expect names(tab).size == 7 and names(tab).has("Pip")
}

test "a file of nested brackets doesn't hang Chromium" {
  set_time_limit(120s)
  tab = open_with(book_of_four())
  choose_file(tab, "[".repeat(7_000_000) + "]".repeat(7_000_000))
  expect becomes_true(5s, () => tab.is_visible(refusal))

  // Asking for the layout is what moves this test to Chromium.
  expect tab.bounding_box(css(".toast")).height > 0.0
}

test "the school's field can't take a name that its file would be refused for" {
  expect open_with(book_of_four()).attribute("School", "maxlength") == "40"
}

test "a file that's larger than any class is refused unread" {
  set_time_limit(120s)
  tab = open_with(book_of_four())
  choose_file(tab, small_file().pad_end(class_file.largest_file + 1))
  expect tab.has_text(css(".toast"), "It's too large to be a class.") and names(tab).size == 4
}

test "ties join the same people in another browser, opened twice running and after a reload" {
  set_time_limit(120s)
  home =
    open_tied([marriage, tie(:best_friends, wilf, barnaby, 7, 80), tie(:rivals, enid, zora, 7, 80)])
  file = save(home, "The class, as a file to open again")
  away = open_tab("/", browser: "library")
  for _ in 0..2 { choose_file(away, file) }
  away.click("Replace the class")
  at_home = keepsakes_of(home)
  expect at_home[0].contains("Rivals with Zora Pargeter, 7 to 80")
  expect keepsakes_of(away) == at_home
  away.reload()
  expect keepsakes_of(away) == at_home
}

test "opening a file drops a name that isn't saved, and Undo doesn't bring it back" {
  set_time_limit(120s)
  tab = open_tab("/")
  tab.click("Ambrose Abara")
  tab.type("Name", "Orla Nakamura")
  tab.press("enter")
  expect tab.is_visible("This name isn't saved")
  choose_file(tab, save(tab, "The class, as a file to open again"))
  expect tab.is_visible("1 locked pupil would be replaced.")
  for button in ["Replace the class", "Undo"] {
    tab.click(button)
    tab.click("Ambrose Abara")
    expect tab.value("Name") == "Ambrose Abara" and not tab.is_visible("This name isn't saved")
  }
}
