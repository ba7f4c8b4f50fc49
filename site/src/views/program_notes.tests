import test_tabs { css, open_tab }
import ../playing { open_after, play }

with test_tabs

test "the program notes give each deed's requirements" {
  tab = open_tab("/")
  tab.click("Help")
  expect tab.texts(css("[data-deed=poison] i"))
    == ["If you have the vinegar, and they don't hate you, and you don't love them:"]
  tab.press("escape")
  expect tab.count(css("[data-deed]")) == 0
}

test "the program notes say who is left with a grudge, and how a prop or the peas are lost" {
  tab = open_tab("/")
  tab.click("Help")
  expect tab.has_text(css("[data-deed=denounce]"), "jailed in the toast rack, and hate you.")
  expect tab.has_text(css("[data-deed=bewitch]"), "any other spouse, who hates you.")
  expect tab.has_text(css("[data-deed=fetch]"), "or stolen, or you're borrowed, jailed or killed.")
  expect tab.has_text(css("[data-deed=rally]"), "or your death, real or supposed.")
}

test "the welcome mentions prompts, and the program notes explain them" {
  tab = open_tab("/")
  expect tab.has_text(css(".choices"), "Once in each act, you may also give a prompt")
  tab.click("Help")
  expect tab.has_text(css(".leaflet"), "You have one prompt in each act")
  expect tab.texts(css("[data-prompt] dt")) == ["Whisper a passion", "Slip a prop"]
}

test "a character stops scheming against an enemy whom another has killed, as Help says" {
  tab = open_tab("/")
  play(tab, "death forchetta")
  expect tab.texts(css("[data-schemer=dolcina] .motive")) == ["Dolcina wants revenge on Coltello"]
  play(tab, "forchetta exile")
  expect tab.is_visible("Dolcina wants nothing more, for now.")
  tab.click("Help")
  expect tab.has_text(
    css(".leaflet"),
    "A character stops scheming against an enemy whom someone else has killed or jailed",
  )
}

test "a haunting keeps its star until the ghost returns, as Help says" {
  tab = open_after("wednesday-oivmdffoifofmoepzvzofoero")
  expect not tab.texts(css(".granted .wish")).has("Forchetta haunted")
  tab.click("Undo")
  expect tab.texts(css(".granted .wish")).has("Forchetta haunted")
  tab.click("Help")
  expect tab.has_text(
    css("[data-deed=haunt]"),
    "A haunting lasts while its ghost is in the dishwasher, and ends when the ghost returns alive.",
  )
}
