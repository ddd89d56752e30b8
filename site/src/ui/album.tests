import test_tabs { css, open_tab }
import ../rules/ties { marriage, ned, pearl, tie, wilf }
import ./helpers { name_of, names, open_tied, pick }

with test_tabs

test "the album has the same people, with the same captions, at each of nine ages" {
  set_time_limit(120s)
  tab = open_tab("/")
  tab.type("Class size", "8")
  var one_by_one = List<Text>()
  for age in [7, 12, 18, 30, 40, 50, 60, 70, 80] {
    tab.type("Age", "{age}")
    expect names(tab).sorted() == List.filled_by(8, name_of).sorted()
    one_by_one += names(tab)
  }

  tab.click("Album")
  expect names(tab) == one_by_one and tab.count(css(".person")) == 72
  years = [1954, 1959, 1965, 1977, 1987, 1997, 2007, 2017, 2027]
  expect tab.texts(css("figcaption h2")) == years.map(year => "Larkfield School, {year}")
}

test "somebody who's picked is lit in every photograph" {
  tab = open_tab("/")
  tab.type("Class size", "4")
  tab.click(name_of(2))
  tab.click("Album")
  expect tab.count(css(".lit")) == 9 and tab.count(css(".lit[data-tip=\"{name_of(2)}\"]")) == 9
  tab.click("Show everyone")
  expect tab.count(css(".lit")) == 0
}

test "each photograph marks the ties of its own age" {
  set_time_limit(120s)
  tab = open_tied([marriage, tie(:rivals, ned, wilf, 7, 7)])
  tab.type("Class size", "4")
  pick(tab, "Wilf Thackray")
  tab.click("Album")
  expect tab.texts(css(".name.tied")) == ["Ned Crake", "Margot Wren", "Margot Wren"]
  expect tab.count(css(".person.tied")) == 3
}

test "each photograph lists the ties that have begun or ended since the one before" {
  set_time_limit(120s)
  tab = open_tied([
    tie(:married, wilf, pearl, 50, 80),
    marriage,
    tie(:best_friends, ned, pearl, 7, 12),
    tie(:rivals, ned, wilf, 61, 61),
  ])

  tab.type("Class size", "4")
  tab.click("Album")
  news = List.filled_by(9, at => tab.texts(css(".album section:nth-child({at + 1}) .news li")))
  expect news.map(lines => lines.size) == [1, 0, 1, 1, 0, 2, 0, 2, 0]
  expect news.flat_map(lines => lines) == [
    "The best friendship of Ned Crake and Pearl Stroud began in 1954.",
    "The best friendship of Ned Crake and Pearl Stroud ended in 1959.",
    "The marriage of Wilf Thackray and Margot Wren began in 1972.",
    "The marriage of Wilf Thackray and Margot Wren ended in 1996.",
    "The marriage of Wilf Thackray and Pearl Stroud began in 1997.",
    "The rivalry of Ned Crake and Wilf Thackray began in 2008.",
    "The rivalry of Ned Crake and Wilf Thackray ended in 2008.",
  ]
}
