import test_tabs { css, open_tab }
import ./helpers { name_of, names, save, saved_book }

with test_tabs

test "the saved photograph is the one on the screen" {
  tab = open_tab("/")
  tab.type("Age", "44")
  tab.click("Save")
  tab.click("The photograph at 44, as SVG")
  [file] = tab.downloads() else panic("one file was saved")
  text = file.text()
  expect file.name == "class-at-44.svg" and text.contains("Larkfield School, 1991")
  expect text.contains("Back row, from left:</tspan> {names(tab)[..7].join(", ")}<")
}

test "the cast list has her notes under the right name" {
  tab = open_tab("/")
  tab.click(name_of(1))
  tab.type("Your notes", "Did it.")
  tab.click("Save")
  tab.click("The cast list, with your notes")
  entries = tab.downloads()[0].text().split_text("\n\n").list()
  expect entries.size == 25 and entries.count(entry => entry.contains("Notes:")) == 1
  expect entries[2].starts_with("{name_of(1)}\nAt seven: ")
    and entries[2].ends_with("Notes: Did it.")
}

test "the class's file holds all that the browser does" {
  tab = open_tab("/")
  tab.type("Class size", "5")
  tab.click("Girls")
  tab.type("Curl, to", "20")
  tab.type("School", "St Hilda's")
  tab.click(names(tab)[0])
  tab.type("Your notes", "Did it.")
  expect class_file.read(save(tab, "The class, as a file to open again")) == saved_book(tab)
  expect tab.downloads().map(file => file.name) == ["class.json"]
}

test "printing opens the album first" {
  tab = open_tab("/")
  tab.type("Class size", "4")
  tab.click("Save")
  tab.click("Print the album")
  expect tab.count(css("figure")) == 9
}
