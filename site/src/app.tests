import test_tabs { css, open_tab }

test "the curtain rises on the whole company, with the ladle as king" with test_tabs {
  tab = open_tab("/")
  expect tab.count(css(".figure")) == 6
  expect tab.count(css(".crown")) == 1 and tab.count(css("[data-singer=mestolo] .crown")) == 1
}
