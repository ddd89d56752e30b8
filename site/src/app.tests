import test_tabs { css, open_tab }

test "every pupil is drawn at every reunion" with test_tabs {
  tab = open_tab("/")
  expect tab.count(css("svg")) == 72
}
