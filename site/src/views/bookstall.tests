import test_tabs { css, open_tab }
import ../playing { play, scene_title }

with test_tabs

test "a friend can read a libretto from its link, and keeps their own evening" {
  tab = open_tab("/")
  play(tab, "death forchetta forchetta")
  tab.click("Libretto")
  tab.click("Copy a link")
  expect tab.copied() is some(link) and link.ends_with("/?libretto=monday-oiff")

  friend = open_tab("/", browser: "friend")
  play(friend, "exile")
  friend.visit("/?libretto=monday-oiff")
  expect friend.texts(css(".libretto")) == tab.texts(css(".libretto"))
  friend.click("Stage your own opera")
  expect scene_title(friend) == "Zuppo is exiled"
}

test "a link that has the borrowed tenor sing or be prompted, or prompts twice, shows no libretto" {
  tab = open_tab("/?libretto={each("monday-oxz", "monday-oxtz", "monday-oxpfvfprh")}")
  expect tab.has_text(css("main"), "can't be read") and tab.count(css(".libretto")) == 0
}
