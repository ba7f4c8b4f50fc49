import test_tabs { css }
import ../playing { drawn_with, open_after, play }

with test_tabs

test "an exile whose wife reigns comes home to keep the throne, and an unmarried one to claim it" {
  tab = open_after("monday-oxmmoxfo")
  expect tab.has_text(css(".verses"), "And who should rule this drawer, I ask, but I?")
  expect tab.texts(css(".news")) == ["Zuppo sets his heart on the throne."]
  play(tab, "coltello coltello enchantment dolcina")
  tab.click("Make room")
  expect drawn_with(".crown", tab) == [:forchetta]
  expect tab.texts(css(".verses dt")) == ["Mestolo", "Forchetta"]
  expect tab.has_text(css(".verses"), "I'm home to keep my throne")
  expect tab.texts(css(".news")) == ["Mestolo vows to keep the throne."]
}

test "the news says when a love or a revenge is an old one" {
  (code, news) = each(
    ("monday-oelloido", "Zuppo falls for Dolcina all over again."),
    (
      "monday-oifmoi",
      "The throne is empty. Forchetta swears revenge on Coltello all over again. "
        + "Forchetta no longer loves Mestolo. Meringa no longer loves Mestolo.",
    ),
  )
  tab = open_after(code)
  expect tab.texts(css(".news")) == [news]
}

test "a singer in the dishwasher swears revenge silently, on the stage and in the libretto" {
  (code, news) = each(
    (
      "monday-oed",
      "Dolcina and Coltello are married. "
        + "In the dishwasher, Zuppo silently swears revenge on Coltello.",
    ),
    (
      "tuesday-oxmroilol",
      "Mestolo and Coltello are married. "
        + "In the dishwasher, Forchetta silently swears revenge on Coltello all over again. "
        + "Meringa swears revenge on Coltello.",
    ),
  )
  tab = open_after(code)
  expect tab.texts(css(".news")) == [news]
  tab.click("Libretto")
  expect tab.texts(css(".plate:last-of-type .news")) == [news]
}

test "the news says when a haunting ends, on the stage and in the libretto" {
  (code, news) = each(
    (
      "wednesday-oivmdffoifofmoepzvzofoero",
      "Mestolo is alive again. Mestolo no longer haunts Forchetta. Mestolo falls for Meringa.",
    ),
    (
      "monday-oiffoilorroerofoifo",
      "Coltello is alive again. Coltello no longer haunts Forchetta. Coltello falls for Forchetta.",
    ),
  )
  tab = open_after(code)
  expect tab.texts(css(".news")) == [news]
  tab.click("Libretto")
  expect tab.texts(css(".plate:last-of-type .news")) == [news]
}
