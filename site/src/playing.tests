// Helpers for the page tests.
import test_tabs { BrowserTab, css, open_blank_tab, open_tab }
import ./rules/cast { Singer }
import ./rules/critic
import ./rules/opera { Move }
import ./rules/prompts { Prompt }
import ./rules/season { Night }
import ./rules/ticket
import ./words/phrases

// Makes choices such as "exile dolcina", and presses whatever cue comes before each.
pub fn play(tab: BrowserTab, choices: Str) {
  for word in choices.split(' ') {
    while tab.count(css(".choice")) == 0 { tab.click(css(".cue")) }
    tab.click(css("[data-excuse={word}], [data-schemer={word}]"))
  }
}

// Chooses a night from the Season.
pub fn attend(tab: BrowserTab, night: Night) {
  tab.click("Season")
  tab.click(css("[data-night={night.name}]"))
}

// Plays on stage the evening that a shared link's code describes.
pub fn play_code(tab: BrowserTab, code: Str) {
  evening = ticket.opera_of(code)
  attend(tab, evening.night)
  for move in evening.moves() { play_move(tab, move) }
}

// Opens the page, and plays that evening.
pub fn open_after(code: Str) -> BrowserTab {
  tab = open_tab("/")
  play_code(tab, code)
  tab
}

// Opens the page in a browser that already holds this text as its save.
pub fn open_with(season: Str) -> BrowserTab {
  tab = open_blank_tab()
  tab.store(:local, "season", season)
  tab.visit("/")
  tab
}

pub fn play_move(tab: BrowserTab, move: Move) {
  match move {
    :go_on => tab.click(css(".cue"))
    :explain(excuse) => play(tab, excuse.name)
    :follow(who) => play(tab, who.name)
    :prompt(prompt) => give(tab, prompt)
  }
}

// Opens the prompter's dialog, and goes as far as the preview.
pub fn pick(tab: BrowserTab, prompt: Prompt) {
  tab.click("Give a prompt")
  tab.click(prompt.singer().title)
  tab.click(phrases.offer(prompt))
}

pub fn give(tab: BrowserTab, prompt: Prompt) {
  pick(tab, prompt)
  tab.click("Give this prompt")
}

pub fn scene_title(tab: BrowserTab) -> Text { tab.texts(css(".surtitles h2")).join("") }

pub fn notices_shown(tab: BrowserTab) -> List<Text> { tab.texts(css(".notice [role=alert]")) }

// The steps on this singer's card.
pub fn steps_of(who: Singer, tab: BrowserTab) -> List<Text> {
  tab.texts(css("[data-schemer={who.name}] .step"))
}

// Plays Monday to its finale, in a way that pleases the critic.
pub fn play_monday(tab: BrowserTab) {
  play(tab, critic.winning_choices(:monday))
  tab.click("Sing the finale")
}

// The singers whose figures on stage have this part.
pub fn drawn_with(part: Str, tab: BrowserTab) -> List<Singer> {
  Singer.all.filter(who => tab.count(css("[data-singer={who.name}] {part}")) > 0)
}
