import test_tabs { css, open_tab }

test "the page introduces the company" with test_tabs {
  tab = open_tab("/")
  expect tab.count(css(".portrait")) == 6 and tab.is_visible("Zuppo, tenor")
}
