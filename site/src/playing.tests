// Helpers for the page tests.
import test_tabs { BrowserTab, css }
import ./rules/cast { Singer }
import ./rules/critic

// Makes choices such as "exile dolcina", and presses whatever cue comes before each.
pub fn play(tab: BrowserTab, choices: Str) {
  for word in choices.split(' ') {
    while tab.count(css(".choice")) == 0 { tab.click(css(".cue")) }
    tab.click(css("[data-excuse={word}], [data-schemer={word}]"))
  }
}

pub fn scene_title(tab: BrowserTab) -> Text { tab.texts(css(".surtitles h2")).join("") }

// Plays Monday to its finale, in a way that pleases the critic.
pub fn play_monday(tab: BrowserTab) {
  play(tab, critic.winning_choices(:monday))
  tab.click("Sing the finale")
}

// The singers whose figures on stage have this part.
pub fn drawn_with(part: Str, tab: BrowserTab) -> List<Singer> {
  Singer.all.filter(who => tab.count(css("[data-singer={who.name}] {part}")) > 0)
}
