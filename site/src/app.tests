import test_tabs { css, open_tab }

test "every pupil is in both photographs" with test_tabs {
  tab = open_tab("/")
  expect tab.count(css(".person")) == 48
}
