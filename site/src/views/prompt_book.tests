import test_tabs { BrowserTab, css, open_tab, role, wait }
import ../playing { open_after, play, scene_title }

with test_tabs

test "the running order counts down to each interruption, which then comes" {
  tab = open_tab("/")
  expect tab.is_visible("Next: the cook takes Zuppo to stir the soup.")
  play(tab, "exile")
  expect tab.is_visible("After 2 more scenes: the cook takes Mestolo to serve the gravy.")
  play(tab, "meringa meringa exile")
  expect tab.is_visible("After 1 more scene: Zuppo returns from the dishwasher.")
  expect tab.count(css(".dot")) == 10 and tab.count(css(".played .dot")) == 2
  play(tab, "dolcina")
  tab.click("Make room")
  expect scene_title(tab) == "Zuppo returns, still warm"
}

test "the page says whether this act's prompt is still to be had" {
  (code, words) = each(
    ("monday-", "Act I's prompt is still to be had."),
    ("monday-oxpfv", "Act I's prompt has been given."),
    ("monday-oxpfvfroid", "Act I's prompt has been given."),
    ("monday-oxpfvfroido", "Act II's prompt is still to be had."),
    ("friday-oidfoi", "Act I's prompt is still to be had."),
    ("friday-oidfoif", "Act I's prompt went unused."),
    ("friday-oidfoifoadl", "Act II's prompt has been given."),
    ("monday-oifdoidoddoxfofoemodf", "Act III's prompt went unused."),
  )
  tab = open_after(code)
  expect tab.texts(css(".prompt-left")) == [words]
}

test "a wish's star is lit only while the wish is true" {
  tab = open_tab("/")
  expect tab.texts(css(".wish"))
    == ["Zuppo married to Dolcina", "Dolcina wearing the crown", "No ghosts on stage"]
  expect tab.texts(css(".granted .wish")) == ["No ghosts on stage"]
  play(tab, "exile forchetta forchetta exile dolcina dolcina")
  expect tab.texts(css(".granted .wish")) == ["Dolcina wearing the crown"]
}

// The tooltips that come up as Tab goes all the way round the page.
fn tips_by_keyboard(tab: BrowserTab) -> List<Text> {
  var tips = List<Text>()
  for _ in 0..tab.count(css("a, button, [tabindex]")) {
    tab.press("tab")
    wait(1s)
    tips.append(tab.texts(role(:tooltip)))
  }

  tips
}

test "the keyboard can find out whom the cook takes later on, and what for" {
  expect tips_by_keyboard(open_tab("/")).has("The cook takes Mestolo to serve the gravy")
}

test "every tooltip on the page can be had from the keyboard" {
  set_time_limit(120s)
  tab = open_after(each("monday-o", "monday-ox", "friday-oxmmoifoddoxdozoerodro"))
  tips = Set.of(tips_by_keyboard(tab))
  var reached = 0
  for tip in tips { reached += tab.count(css("[data-tip=\"{tip}\"]")) }
  expect reached == tab.count(css("[data-tip]"))
}
