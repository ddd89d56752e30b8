import test_tabs { BrowserTab, css, open_tab }
import ../fixtures { barnaby, enid, marriage, tie, wilf, zora }
import ./helpers { names, open_tied, pick, save }

with test_tabs

fn rows_at(tab: BrowserTab, age: Int) -> List<Text> {
  tab.type("Age", "{age}")
  tab.texts(css("figcaption p"))
}

fn are_beside(rows: [Text], one: Str, other: Str) -> Bool {
  rows.any(row => row.contains("{one}, {other}") or row.contains("{other}, {one}"))
}

test "spouses sit side by side for just as long as they're married" {
  set_time_limit(120s)
  (tab, untied) = (open_tied([marriage]), open_tab("/", browser: "another"))
  for age in [25, 30, 40, 49] {
    (rows, apart) = (rows_at(tab, age), rows_at(untied, age))
    expect apart[1].contains("Wilf Thackray") and apart[2].contains("Margot Wren")
    expect are_beside(rows, "Wilf Thackray", "Margot Wren")
    expect rows.map(row => row.count(",")) == [7, 8, 9]
  }

  for age in [24, 50] { expect rows_at(tab, age) == rows_at(untied, age) }
}

test "best friends sit together unless one is married" {
  set_time_limit(120s)
  tab = open_tied([marriage, tie(:best_friends, wilf, barnaby, 7, 80)])
  for age in [18, 60] {
    expect are_beside(rows_at(tab, age), "Wilf Thackray", "Barnaby Rook")
  }

  expect are_beside(rows_at(tab, 30), "Wilf Thackray", "Margot Wren")
  expect not tab.has_text(css(".remarks"), "parted")
}

test "the screen, the album and a saved photograph seat a pair alike" {
  set_time_limit(120s)
  tab = open_tied([marriage])
  rows = rows_at(tab, 30)
  file = save(tab, "The photograph at 30, as SVG")
  expect names(tab).sorted().sorted_by(name => file.cut_text(name).0.size) == names(tab)
  tab.click("Album")
  expect tab.texts(css("figcaption p"))[9..12] == rows
}

test "two rows of three hold the two marriages, and the note says who had no room" {
  set_time_limit(120s)
  tab = open_tied([
    tie(:best_friends, 5, barnaby, 20, 80),
    tie(:married, 0, 3, 20, 80),
    tie(:married, 1, 2, 20, 80),
  ])
  tab.type("Class size", "6")
  rows = rows_at(tab, 30)
  expect rows.map(row => row.count(",")) == [3, 3]
  expect are_beside(rows, "Ambrose Abara", "Asha Fairlie")
  expect are_beside(rows, "Farah Achterberg", "Orla Nakamura")
  note = tab.texts(css(".remarks"))[0]
  expect note.contains("Rufus Banerjee and Barnaby Rook were parted for want of room.")
  expect note.count("parted") == 1
}

test "the note says when a pair has upset the order of height" {
  set_time_limit(120s)

  // At seven, Enid and Zora are both in the back row anyway.
  tab = open_tied([marriage, tie(:best_friends, enid, zora, 7, 7)])
  for age in [7, 24, 30] {
    tab.type("Age", "{age}")
    expect tab.has_text(css(".remarks"), "has upset the order of height") == (age == 30)
  }
}

test "picking somebody marks whoever is tied to them at that age" {
  set_time_limit(120s)
  tab = open_tied([marriage, tie(:rivals, enid, zora, 7, 80)])
  pick(tab, "Wilf Thackray")
  tab.type("Age", "49")
  expect tab.texts(css(".name.tied")) == ["Margot Wren"]
  expect tab.attribute(css(".person.tied"), "data-tip") == "Margot Wren"
  tab.type("Age", "50")
  expect tab.count(css(".tied")) == 0
}
