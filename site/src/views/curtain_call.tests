import test_tabs { css, open_tab }
import ../playing { play_code }

with test_tabs

// The endings at the curtain call, which the shared libretto has to repeat.
fn endings_shown(code: Str) -> List<Text> {
  tab = open_tab("/")
  play_code(tab, code)
  shown = tab.texts(css(".endings li"))
  expect shown.size == 6
  tab.visit("/?libretto={code}")
  expect tab.texts(css(".endings li")) == shown
  shown
}

test "of two who wanted the same revenge, only the poisoner has had it" {
  expect endings_shown("monday-oelmoxlolfoefofoedoddo")[..2] == [
    "Zuppo wanted revenge on Mestolo, and Dolcina has seen to it.",
    "Dolcina has had her revenge on Mestolo.",
  ]
}

test "a jailing is credited to the accuser" {
  expect endings_shown("friday-oeffoidodmoxmoroerozzo")[4]
    == "Forchetta wanted revenge on Dolcina, and Mestolo has seen to it."
}

test "an enemy who's killed twice is credited to the second killer" {
  expect endings_shown("monday-oirfoidoddoeforoemomfo")[..2] == [
    "Zuppo wanted revenge on Coltello, and Forchetta has seen to it.",
    "Dolcina wanted revenge on Coltello, and Forchetta has seen to it.",
  ]
}

test "the killer is named even if the ghost is in the dishwasher" {
  expect endings_shown("friday-oedfoifommoxzozoemozzo")[..2] == [
    "Zuppo has had his revenge on Mestolo.",
    "Dolcina wanted revenge on Coltello, and Forchetta has seen to it.",
  ]
}
