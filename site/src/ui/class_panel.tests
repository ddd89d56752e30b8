import test_tabs { BrowserTab, css, open_tab, wait }
import ../fixtures { book_of_four, saved_class_of }
import ../rules/pupil { Pupil, Sex }
import ../yearbook { Yearbook }
import ./helpers { drag, lock, names, open_phone, open_with, saved_book, scroll_until }

with test_tabs

test "sliding the size down and back up brings the same people back" {
  tab = open_tab("/")
  before = names(tab)
  tab.type("Class size", "9")
  expect names(tab).size == 9 and tab.count(css(".person")) == 9
  expect tab.texts(css(".size b")) == ["9"]
  tab.type("Class size", "30")
  larger = names(tab)
  expect larger.size == 30 and before.all(name => larger.has(name))
  tab.click("Undo")
  expect names(tab).size == 9
  tab.click("Undo")
  expect names(tab) == before and tab.is_disabled("Undo")
  tab.click("Redo")
  tab.click("Redo")
  expect names(tab) == larger
}

test "a range changes the same people, and Undo puts its slider back" {
  tab = open_tab("/")
  before = names(tab)
  tab.type("Skin, from", "50")
  tab.type("Skin, from", "80")
  tab.type("Curl, to", "20")
  expect names(tab).sorted() == before.sorted()
  for pupil in saved_book(tab).class.pupils {
    expect pupil.nature.ranges.skin == Span { low: 80, high: 100 }
    expect pupil.nature.ranges.curl == Span { low: 0, high: 20 }
  }

  tab.click("Undo")
  expect tab.value("Curl, to") == "100" and tab.value("Skin, from") == "80"
  tab.click("Undo")
  expect tab.value("Skin, from") == "50"
  tab.click("Undo")
  expect tab.value("Skin, from") == "0" and tab.is_disabled("Undo")
}

test "a girls' school keeps its girls and replaces its boys" {
  tab = open_tab("/")
  girls = saved_book(tab).class.pupils.filter(pupil => pupil.nature.sex == :girl)
  tab.click("Girls")
  pupils = saved_book(tab).class.pupils
  expect pupils.size == 24 and pupils.all(pupil => pupil.nature.sex == :girl)
  expect girls.all(girl => pupils.has(girl))
}

fn those(tab: BrowserTab, sex: Sex) -> List<Pupil> {
  saved_book(tab).class.pupils.filter(pupil => pupil.nature.sex == sex)
}

test "Mixed after Girls makes half the class boys, counting one who's locked, in one step" {
  tab = open_tab("/")
  lock(tab, "Ambrose Abara")
  tab.click("Girls")
  (girls, ambrose) = (those(tab, :girl), those(tab, :boy)[0])
  expect girls.size == 23 and ambrose.name == "Ambrose Abara"
  tab.click("Mixed")
  expect those(tab, :boy).size == 12 and those(tab, :boy).has(ambrose)
  expect those(tab, :girl).size == 12 and those(tab, :girl).all(girl => girls.has(girl))
  mixed = saved_book(tab)
  tab.click("Mixed")
  expect saved_book(tab) == mixed
  tab.click("Undo")
  expect those(tab, :girl) == girls
    and tab.texts(css(".segmented [aria-pressed=true]")) == ["Girls"]
}

test "Mixed rounds the half down, and stops when only locked pupils are left to replace" {
  set_time_limit(120s)
  tab = open_tab("/")
  (intake, sex) = each(("Girls", Sex.girl), ("Boys", Sex.boy))
  (locks, staying) = each((4, 4), (0, 3))
  tab.type("Class size", "5")
  tab.click(intake)
  for pupil in those(tab, sex)[..locks] { lock(tab, pupil.name) }
  before = those(tab, sex)
  tab.click("Mixed")
  expect names(tab).size == 5 and those(tab, sex).size == staying
  expect before[..locks].all(pupil => those(tab, sex).has(pupil))
}

test "the school and the year head the caption, and a year that isn't one is refused" {
  tab = open_tab("/")
  tab.type("School", "St Brigid's")
  tab.type("First year", "1921")
  tab.press("enter")
  tab.type("Age", "18")
  expect tab.texts(css("figcaption h2")) == ["St Brigid's, 1932"]
  tab.type("First year", each("", "soon", "19"))
  tab.press("enter")
  expect tab.texts(css("figcaption h2")) == ["St Brigid's, 1932"]
  expect tab.is_visible("Give the year in full, such as 1954.")
}

const complaint = "Give the year in full, such as 1954."

fn enter_year(tab: BrowserTab, year: Str) {
  tab.type("First year", year)
  tab.press("enter")
}

test "the complaint about a year goes when she enters the old one again, or presses Undo" {
  tab = open_tab("/")
  enter_year(tab, "54")
  expect tab.is_visible(complaint)
  enter_year(tab, "1954")
  expect not tab.is_visible(complaint)
  enter_year(tab, "1960")
  enter_year(tab, "54")
  expect tab.is_visible(complaint)
  tab.click("Undo")
  expect tab.value("First year") == "1954" and not tab.is_visible(complaint)
}

type Sequel = types | undoes | redoes | undoes_and_redoes | changes_it_elsewhere | rerolls

test "the complaint stays just until she types in the field, or the year changes in any way" {
  set_time_limit(120s)
  tab = open_with(book_of_four())
  for year in ["1960", "1970"] { enter_year(tab, year) }
  tab.click("Undo")
  enter_year(tab, "54")
  sequel = each(Sequel.all)
  match sequel {
    :types => tab.type("First year", "19")
    :undoes => tab.click("Undo")
    :redoes => tab.click("Redo")
    :undoes_and_redoes => for button in ["Undo", "Redo"] { tab.click(button) }
    :changes_it_elsewhere => enter_year(open_tab("/"), "1980")
    :rerolls => tab.click("Reroll everyone")
  }

  expect tab.is_visible(complaint) == (sequel == :rerolls)
  enter_year(tab, "54")
  expect tab.is_visible(complaint)
}

test "the key that clears the complaint isn't lost" {
  tab = open_with(book_of_four())
  enter_year(tab, "54")
  tab.type("First year", "1")
  for key in ["9", "2", "1"] { tab.press(key) }
  expect tab.value("First year") == "1921"
  tab.press("enter")
  expect saved_book(tab).first_year == 1921
}

test "a rerolled class is still there after a reload" {
  tab = open_tab("/")
  before = names(tab)
  tab.click("Reroll everyone")
  after = names(tab)
  expect after.size == 24 and not after.any(name => before.has(name))
  tab.reload()
  expect names(tab) == after
}

test "two tabs share the class, and neither can undo the other's work" {
  (first, second) = (open_tab("/"), open_tab("/"))
  first.type("Class size", "10")
  second.click("Reroll everyone")
  expect names(first) == names(second) and first.is_disabled("Undo")
  rerolled = names(second)
  first.type("Class size", "11")
  expect rerolled.all(name => names(second).has(name))
}

test "a damaged save gives way to the first class" {
  tab = open_tab("/")
  before = names(tab)
  tab.store(:local, "yearbook", `{"class": 3}`)
  tab.reload()
  expect names(tab) == before
}

test "a saved class of three gives way too, and its text is put aside rather than lost" {
  tab = open_tab("/")
  before = names(tab)
  tab.store(:local, "yearbook", "\{\"class\":{saved_class_of(4)}}")
  expect names(tab).size == 4
  too_small = "\{\"class\":{saved_class_of(3)}}"
  tab.store(:local, "yearbook", too_small)
  tab.reload()
  expect names(tab) == before
  tab.type("Class size", "5")
  expect tab.stored(:local, "yearbook.unread") == too_small
}

// Returns how far along the slider a point is that's 110 pixels from the left of the screen.
fn at_110(tab: BrowserTab, slider: Str) -> F64 { 110.0 - tab.bounding_box(slider).x }

test "on a phone, a swipe up from a slider's track scrolls the page, and leaves the first class" {
  set_time_limit(120s)
  tab = open_phone()
  before = names(tab)
  for slider in [Text("Age"), Text("Class size")] + Feature.all.map(it => "{it.label}, from") {
    scroll_until(tab, slider, 800.0)
    top = tab.bounding_box(css("h1")).y
    drag(tab, :finger, slider, at_110(tab, slider), [(0.0, -200.0)])
    expect tab.bounding_box(css("h1")).y < top
    expect names(tab) == before and tab.is_disabled("Undo")
  }

  expect tab.value("Class size") == "24" and tab.value("Age") == "7"
  for feature in Feature.all {
    expect tab.value("{feature.label}, from") == "0" and tab.value("{feature.label}, to") == "100"
  }

  tab.reload()
  expect names(tab) == before and saved_book(tab) == Yearbook()
}

test "a tap or a sideways drag sets the size, and a swipe leaves Redo as it was" {
  set_time_limit(120s)
  tab = open_phone()
  scroll_until(tab, "Class size", 600.0)
  x = at_110(tab, "Class size")
  drag(tab, :finger, "Class size", x, [])
  expect names(tab).size == 12
  drag(tab, :finger, "Class size", x, [(68.0, 0.0)])
  twenty = names(tab)
  expect twenty.size == 20
  tab.click("Undo")
  expect names(tab).size == 12
  scroll_until(tab, "Class size", 600.0)
  drag(tab, :finger, "Class size", 250.0, [(0.0, -200.0)])
  expect names(tab).size == 12 and tab.value("Class size") == "12"
  tab.click("Redo")
  expect names(tab) == twenty
}

test "a sideways drag sets a slider however short it is, and a long one before the finger lifts" {
  set_time_limit(120s)
  tab = open_phone()
  (slider, short, long) =
    each(("Age", "40", "64"), ("Class size", "20", "33"), ("Skin, from", "20", "60"))

  scroll_until(tab, slider, 600.0)
  middle = tab.bounding_box(slider).width / 2.0
  drag(tab, :finger, slider, middle, [(-16.0, 0.0)])
  expect setting(tab, slider) == short and tab.value(slider) == short
  tab.finger_down(slider, middle, 12.0)
  tab.finger_move(slider, middle + 100.0, 40.0)
  expect setting(tab, slider) == long
  tab.finger_up()
  expect setting(tab, slider) == long and tab.value(slider) == long
}

// What the page has made of a slider, which needn't be what its thumb shows.
fn setting(tab: BrowserTab, slider: Str) -> Text {
  match slider {
    "Age" => tab.texts(css("output"))[0].replace("Age ", "")
    "Class size" => "{saved_book(tab).class.pupils.size}"
    else => "{saved_book(tab).class.ranges.skin.low}"
  }
}

test "after a scroll or an interrupted touch, a slider still answers to the keys" {
  set_time_limit(120s)
  tab = open_phone()
  scroll_until(tab, "Class size", 600.0)
  tab.finger_down("Class size", 80.0, 12.0)
  if each(true, false) {
    tab.finger_move("Class size", 80.0, -100.0)
    tab.finger_up()
  } else {
    tab.cancel_touch()
  }

  expect tab.value("Class size") == "24" and tab.is_disabled("Undo")
  tab.press_in("Class size", "left")
  expect names(tab).size == 23
}

test "a swipe from the age doesn't stop the years from playing, and a tap does" {
  set_time_limit(120s)
  tab = open_phone()
  tab.click("Play the years")
  drag(tab, :finger, "Age", 200.0, [(0.0, -100.0)])
  wait(1s)
  expect tab.value("Age") == "9" and tab.is_visible("Pause")
  tab.finger_down("Age", 183.0, 12.0)
  wait(1s)
  tab.finger_up()
  wait(1s)
  expect tab.texts(css("output")) == ["Age 44"] and tab.is_visible("Play the years")
}

test "a tap on a slider enters a typed year first, and one that's refused is no step for Undo" {
  set_time_limit(120s)
  tab = open_phone()
  tab.type("First year", "54")
  scroll_until(tab, "Class size", 600.0)
  drag(tab, :finger, "Class size", at_110(tab, "Class size"), [])
  expect names(tab).size == 12 and tab.value("First year") == "1954" and tab.is_visible(complaint)
  tab.click("Undo")
  expect names(tab).size == 24 and tab.is_disabled("Undo")
}

test "the size slider still brings people back after a change of age or screen" {
  tab = open_tab("/")
  tab.type("Class size", "10")
  tab.type("Age", "50")
  tab.click("Faces")
  tab.type("Class size", "24")
  expect saved_book(tab) == Yearbook()
}

test "the size slider brings new faces after a letter of the school's name" {
  tab = open_tab("/")
  first = Yearbook().class.pupils
  tab.type("Class size", "10")
  tab.press_in("School", "s")
  tab.type("Class size", "24")
  pupils = saved_book(tab).class.pupils
  expect pupils.size == 24 and pupils[..10] == first[..10]
  expect not pupils[10..].any(pupil => first.any(it => it.nature == pupil.nature))
  for _ in 0..3 {
    expect saved_book(tab) != Yearbook()
    tab.click("Undo")
  }

  expect saved_book(tab) == Yearbook() and tab.is_disabled("Undo")
}
