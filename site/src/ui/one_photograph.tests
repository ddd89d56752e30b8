import test_tabs { BrowserTab, css, open_tab }
import ../rules/ties { barnaby, marriage, tie, wilf }
import ./helpers { names, open_tied, save }

with test_tabs

fn rows_at(tab: BrowserTab, age: Int) -> List<Text> {
  tab.type("Age", "{age}")
  tab.texts(css("figcaption p"))
}

fn are_beside(rows: [Text], one: Str, other: Str) -> Bool {
  rows.any(row => row.contains("{one}, {other}") or row.contains("{other}, {one}"))
}

test "spouses sit side by side for just as long as they're married" {
  set_time_limit(120s)
  (tab, untied) = (open_tied([marriage]), open_tab("/", browser: "another"))
  for age in [25, 30, 40, 49] {
    (rows, apart) = (rows_at(tab, age), rows_at(untied, age))
    expect apart[1].contains("Wilf Thackray") and apart[2].contains("Margot Wren")
    expect are_beside(rows, "Wilf Thackray", "Margot Wren")
    expect rows.map(row => row.count(",")) == [7, 8, 9]
  }

  for age in [24, 50] { expect rows_at(tab, age) == rows_at(untied, age) }
}

test "best friends sit together unless one is married" {
  set_time_limit(120s)
  tab = open_tied([marriage, tie(:best_friends, wilf, barnaby, 7, 80)])
  for age in [18, 60] {
    expect are_beside(rows_at(tab, age), "Wilf Thackray", "Barnaby Rook")
  }

  expect are_beside(rows_at(tab, 30), "Wilf Thackray", "Margot Wren")
}

test "the screen, the album and a saved photograph seat a pair alike" {
  set_time_limit(120s)
  tab = open_tied([marriage])
  rows = rows_at(tab, 30)
  file = save(tab, "The photograph at 30, as SVG")
  expect names(tab).sorted().sorted_by(name => file.cut_text(name).0.size) == names(tab)
  tab.click("Album")
  expect tab.texts(css("figcaption p"))[9..12] == rows
}
