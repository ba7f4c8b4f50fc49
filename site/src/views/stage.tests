import test_tabs { css, open_tab, wait }
import ../playing { play_code, scene_title }

with test_tabs

test "the peas sing a second intermezzo in a row" {
  tab = open_tab("/")
  play_code(tab, "tuesday-oirfoemoddoxzoloefoo")
  wait(20s)
  expect scene_title(tab) == "Intermezzo" and tab.count(css(".singing")) == 0
  tab.click("Send on the peas")
  expect tab.count(css(".peas.singing")) == 1
}
