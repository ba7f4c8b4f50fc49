import test_tabs { css, open_tab }
import ../playing { give, play, play_code }

with test_tabs

// The endings at the curtain call, which the shared libretto has to repeat.
fn endings_shown(code: Str) -> List<Text> {
  tab = open_tab("/")
  play_code(tab, code)
  shown = tab.texts(css(".endings li"))
  expect shown.size == 6
  tab.visit("/?libretto={code}")
  expect tab.texts(css(".endings li")) == shown
  shown
}

test "of two who wanted the same revenge, only the poisoner has had it" {
  expect endings_shown("monday-oelmoxlolfoefofoedoddo")[..2] == [
    "Zuppo wanted revenge on Mestolo, and Dolcina has seen to it.",
    "Dolcina has had her revenge on Mestolo.",
  ]
}

test "a jailing is credited to the accuser" {
  expect endings_shown("friday-oeffoidodmoxmoroerozzo")[4]
    == "Forchetta wanted revenge on Dolcina, and Mestolo has seen to it."
}

test "an enemy who's killed twice is credited to the second killer" {
  expect endings_shown("monday-oirfoidoddoeforoemomfo")[..2] == [
    "Zuppo wanted revenge on Coltello, and Forchetta has seen to it.",
    "Dolcina wanted revenge on Coltello, and Forchetta has seen to it.",
  ]
}

test "the killer is named even if the ghost is in the dishwasher" {
  expect endings_shown("friday-oedfoifommoxzozoemozzo")[..2] == [
    "Zuppo has had his revenge on Mestolo.",
    "Dolcina wanted revenge on Coltello, and Forchetta has seen to it.",
  ]
}

test "three prompts can win three stars, and are owned up to wherever the stars are shown" {
  set_time_limit(120s)
  tab = open_tab("/")
  play(tab, "exile")
  give(tab, :slip(:dolcina, :sword))
  play(tab, "dolcina dolcina exile forchetta zuppo")
  give(tab, :whisper(:forchetta, :love(:meringa)))
  play(tab, "forchetta enchantment forchetta mestolo exile")
  give(tab, :whisper(:mestolo, :revenge(:forchetta)))
  play(tab, "mestolo mestolo mestolo")
  tab.click("Sing the finale")
  expect tab.texts(css(".endings li")) == [
    "Zuppo is married to Dolcina.",
    "Dolcina reigns over the drawer.",
    "Mestolo has had his revenge on Forchetta.",
    "Coltello still wants to marry Mestolo.",
    "Forchetta languishes in the toast rack.",
    "Meringa is still exiled, and will be out when the cycle ends.",
  ]
  expect tab.texts(css(".stars, .prompted")) == ["★★★", "With three prompts"]
  tab.click("Season")
  expect tab.texts(css(".reached .stars, .reached .prompted")) == ["★★★", "With three prompts"]
  tab.click("Close")

  tab.click("Read the libretto")
  expect tab.texts(css(".stars, .prompted")) == ["★★★", "With three prompts"]
  titles = tab.texts(css(".plate h4"))
  expect titles.size == 26 and titles[3] == "4. The prompter slips Dolcina the cocktail sword"
  expect tab.texts(css(".act + .plate h4"))
    == ["1. A love duet", "10. Zuppo returns, still warm", "19. The Hand takes Meringa"]

  tab.click("Copy a link")
  query = "/?libretto=monday-oxpdsddoxfozafrfoefomoxvmfmommo"
  expect tab.copied() is some(link) and link.ends_with(query)
  expect open_tab(query, browser: "friend").texts(css(".libretto")) == tab.texts(css(".libretto"))
}

test "the critic counts one prompt, or two" {
  (code, words) = each(
    ("monday-oifdoidoddoxfofoemodpzcfo", "With one prompt"),
    ("monday-oifdoidoddoxfopdcfoemodtzfo", "With two prompts"),
  )
  expect open_tab("/?libretto={code}").texts(css(".prompted")) == [words]
}

test "an unprompted evening has no word of prompts" {
  tab = open_tab("/?libretto=monday-oifdoidoddoxfofoemodfo")
  expect tab.count(css(".plate")) == 23 and tab.texts(css(".stars")) == ["★☆☆"]
  expect not tab.screen().lower_ascii().contains("prompt")
  tab.visit("/")
  play_code(tab, "monday-oifdoidoddoxfofoemodfo")
  expect not tab.screen().lower_ascii().contains("prompt")
  tab.click("Season")
  expect tab.texts(css(".reached"))[0] == "★☆☆"
}
