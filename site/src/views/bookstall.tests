import test_tabs { css, open_tab }
import ../playing { play, scene_title }

with test_tabs

test "a friend can read a libretto from its link, and keeps their own evening" {
  tab = open_tab("/")
  play(tab, "death forchetta forchetta")
  tab.click("Libretto")
  tab.click("Copy a link")
  expect tab.copied() is some(link) and link.ends_with("/?libretto=monday-oiff")

  friend = open_tab("/", browser: "friend")
  play(friend, "exile")
  friend.visit("/?libretto=monday-oiff")
  expect friend.texts(css(".libretto")) == tab.texts(css(".libretto"))
  friend.click("Stage your own opera")
  expect scene_title(friend) == "Zuppo is exiled"
}

test "a link that has the borrowed tenor sing or be prompted, or prompts twice, shows no libretto" {
  tab = open_tab("/?libretto={each("monday-oxz", "monday-oxtz", "monday-oxpfvfprh")}")
  expect tab.has_text(css("main"), "can't be read") and tab.count(css(".libretto")) == 0
}

test "a link with no moves shows the overture alone" {
  tab = open_tab("/?libretto=monday-")
  expect tab.texts(css(".title-page h2")) == ["La Zuppa del Destino"]
  expect tab.texts(css(".libretto h3, .libretto h4")) == ["Act I", "1. A love duet"]
  expect tab.is_visible("The rest has yet to be sung") and tab.count(css(".stars")) == 0
}

test "a link with no code says that it can't be read" {
  expect open_tab("/?libretto=").texts(css("main [role=alert]"))
    == ["This link has been through the dishwasher, and its libretto can't be read."]
}
