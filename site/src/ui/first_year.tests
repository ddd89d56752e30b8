import test_tabs { BrowserTab, open_tab }
import ../fixtures { book_of_four }
import ./helpers { at_110, drag, names, open_phone, open_with, saved_book, scroll_until }

with test_tabs

const complaint = "Give the year in full, such as 1954."

fn enter_year(tab: BrowserTab, year: Str) {
  tab.type("First year", year)
  tab.press("enter")
}

test "the complaint about a year goes when she enters the old one again, or presses Undo" {
  tab = open_tab("/")
  enter_year(tab, "54")
  expect tab.is_visible(complaint)
  enter_year(tab, "1954")
  expect not tab.is_visible(complaint)
  enter_year(tab, "1960")
  enter_year(tab, "54")
  expect tab.is_visible(complaint)
  tab.click("Undo")
  expect tab.value("First year") == "1954" and not tab.is_visible(complaint)
}

type Sequel = types | undoes | redoes | undoes_and_redoes | changes_it_elsewhere | rerolls

test "the complaint stays just until she types in the field, or the year changes in any way" {
  set_time_limit(120s)
  tab = open_with(book_of_four())
  for year in ["1960", "1970"] { enter_year(tab, year) }
  tab.click("Undo")
  enter_year(tab, "54")
  sequel = each(Sequel.all)
  match sequel {
    :types => tab.type("First year", "19")
    :undoes => tab.click("Undo")
    :redoes => tab.click("Redo")
    :undoes_and_redoes => for button in ["Undo", "Redo"] { tab.click(button) }
    :changes_it_elsewhere => enter_year(open_tab("/"), "1980")
    :rerolls => tab.click("Reroll everyone")
  }

  expect tab.is_visible(complaint) == (sequel == :rerolls)
  enter_year(tab, "54")
  expect tab.is_visible(complaint)
}

test "the key that clears the complaint isn't lost" {
  tab = open_with(book_of_four())
  enter_year(tab, "54")
  tab.type("First year", "1")
  for key in ["9", "2", "1"] { tab.press(key) }
  expect tab.value("First year") == "1921"
  tab.press("enter")
  expect saved_book(tab).first_year == 1921
}

test "a tap on a slider enters a typed year first, and one that's refused is no step for Undo" {
  set_time_limit(120s)
  tab = open_phone()
  tab.type("First year", "54")
  scroll_until(tab, "Class size", 600.0)
  drag(tab, :finger, "Class size", at_110(tab, "Class size"), [])
  expect names(tab).size == 12 and tab.value("First year") == "1954" and tab.is_visible(complaint)
  tab.click("Undo")
  expect names(tab).size == 24 and tab.is_disabled("Undo")
}
