import test_tabs { css, open_tab }
import ./helpers { name_of, names }

with test_tabs

test "the album has the same people, with the same captions, at each of nine ages" {
  set_time_limit(120s)
  tab = open_tab("/")
  tab.type("Class size", "8")
  var one_by_one = List<Text>()
  for age in [7, 12, 18, 30, 40, 50, 60, 70, 80] {
    tab.type("Age", "{age}")
    expect names(tab).sorted() == List.filled_by(8, name_of).sorted()
    one_by_one += names(tab)
  }

  tab.click("Album")
  expect names(tab) == one_by_one and tab.count(css(".person")) == 72
  years = [1954, 1959, 1965, 1977, 1987, 1997, 2007, 2017, 2027]
  expect tab.texts(css("figcaption h2")) == years.map(year => "Larkfield School, {year}")
}

test "somebody who's picked is lit in every photograph" {
  tab = open_tab("/")
  tab.type("Class size", "4")
  tab.click(name_of(2))
  tab.click("Album")
  expect tab.count(css(".lit")) == 9 and tab.count(css(".lit[data-tip=\"{name_of(2)}\"]")) == 9
  tab.click("Show everyone")
  expect tab.count(css(".lit")) == 0
}
