import test_tabs { css, open_tab, wait }

with test_tabs

test "the singers take turns, and the tenor stops the moment that he's borrowed" {
  tab = open_tab("/")
  expect tab.attribute(css(".singing"), "data-singer") == "dolcina"
  wait(6s)
  expect tab.attribute(css(".singing"), "data-singer") == "zuppo"
  tab.click(css(".cue"))
  expect tab.attribute(css(".singing"), "data-singer") == "dolcina"
  wait(6s)
  expect tab.count(css(".singing")) == 0
}

test "the sound is off until it's asked for, and the scene is then sung again" {
  tab = open_tab("/")
  wait(20s)
  expect tab.attribute("Sound", "aria-pressed") == "false" and tab.count(css(".singing")) == 0
  tab.click("Sound")
  expect tab.attribute("Sound", "aria-pressed") == "true"
  expect tab.attribute(css(".singing"), "data-singer") == "dolcina"
}
