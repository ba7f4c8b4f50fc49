import test_tabs { css, open_tab }
import ../playing { play, scene_title }

with test_tabs

test "the running order counts down to each interruption, which then comes" {
  tab = open_tab("/")
  expect tab.is_visible("Next: the cook takes Zuppo to stir the soup.")
  play(tab, "exile")
  expect tab.is_visible("After 2 more scenes: the cook takes Mestolo to serve the gravy.")
  play(tab, "meringa meringa exile")
  expect tab.is_visible("After 1 more scene: Zuppo returns from the dishwasher.")
  expect tab.count(css(".dot")) == 10 and tab.count(css(".played .dot")) == 2
  play(tab, "dolcina")
  tab.click("Make room")
  expect scene_title(tab) == "Zuppo returns, still warm"
}

test "a wish's star is lit only while the wish is true" {
  tab = open_tab("/")
  expect tab.texts(css(".wish"))
    == ["Zuppo married to Dolcina", "Dolcina wearing the crown", "No ghosts on stage"]
  expect tab.texts(css(".granted .wish")) == ["No ghosts on stage"]
  play(tab, "exile forchetta forchetta exile dolcina dolcina")
  expect tab.texts(css(".granted .wish")) == ["Dolcina wearing the crown"]
}
