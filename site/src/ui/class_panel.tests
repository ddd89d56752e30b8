import test_tabs { BrowserTab, css, open_tab }
import ../rules/pupil { Pupil, Sex }
import ./helpers { lock, names, saved_book }

with test_tabs

test "a range changes the same people, and Undo puts its slider back" {
  tab = open_tab("/")
  before = names(tab)
  tab.type("Skin, from", "50")
  tab.type("Skin, from", "80")
  tab.type("Curl, to", "20")
  expect names(tab).sorted() == before.sorted()
  for pupil in saved_book(tab).class.pupils {
    expect pupil.nature.ranges.skin == Span { low: 80, high: 100 }
    expect pupil.nature.ranges.curl == Span { low: 0, high: 20 }
  }

  tab.click("Undo")
  expect tab.value("Curl, to") == "100" and tab.value("Skin, from") == "80"
  tab.click("Undo")
  expect tab.value("Skin, from") == "50"
  tab.click("Undo")
  expect tab.value("Skin, from") == "0" and tab.is_disabled("Undo")
}

test "a girls' school keeps its girls and replaces its boys" {
  tab = open_tab("/")
  girls = saved_book(tab).class.pupils.filter(pupil => pupil.nature.sex == :girl)
  tab.click("Girls")
  pupils = saved_book(tab).class.pupils
  expect pupils.size == 24 and pupils.all(pupil => pupil.nature.sex == :girl)
  expect girls.all(girl => pupils.has(girl))
}

fn those(tab: BrowserTab, sex: Sex) -> List<Pupil> {
  saved_book(tab).class.pupils.filter(pupil => pupil.nature.sex == sex)
}

test "Mixed after Girls makes half the class boys, counting one who's locked, in one step" {
  tab = open_tab("/")
  lock(tab, "Ambrose Abara")
  tab.click("Girls")
  (girls, ambrose) = (those(tab, :girl), those(tab, :boy)[0])
  expect girls.size == 23 and ambrose.name == "Ambrose Abara"
  tab.click("Mixed")
  expect those(tab, :boy).size == 12 and those(tab, :boy).has(ambrose)
  expect those(tab, :girl).size == 12 and those(tab, :girl).all(girl => girls.has(girl))
  mixed = saved_book(tab)
  tab.click("Mixed")
  expect saved_book(tab) == mixed
  tab.click("Undo")
  expect those(tab, :girl) == girls
    and tab.texts(css(".segmented [aria-pressed=true]")) == ["Girls"]
}

test "Mixed rounds the half down, and stops when only locked pupils are left to replace" {
  set_time_limit(120s)
  tab = open_tab("/")
  (intake, sex) = each(("Girls", Sex.girl), ("Boys", Sex.boy))
  (locks, staying) = each((4, 4), (0, 3))
  tab.type("Class size", "5")
  tab.click(intake)
  for pupil in those(tab, sex)[..locks] { lock(tab, pupil.name) }
  before = those(tab, sex)
  tab.click("Mixed")
  expect names(tab).size == 5 and those(tab, sex).size == staying
  expect before[..locks].all(pupil => those(tab, sex).has(pupil))
}

test "the school and the year head the caption, and a year that isn't one is refused" {
  tab = open_tab("/")
  tab.type("School", "St Brigid's")
  tab.type("First year", "1921")
  tab.press("enter")
  tab.type("Age", "18")
  expect tab.texts(css("figcaption h2")) == ["St Brigid's, 1932"]
  tab.type("First year", each("", "soon", "19"))
  tab.press("enter")
  expect tab.texts(css("figcaption h2")) == ["St Brigid's, 1932"]
  expect tab.is_visible("Give the year in full, such as 1954.")
}
