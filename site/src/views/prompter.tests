import test_tabs { BrowserTab, css, open_tab }
import ../playing { attend, drawn_with, give, open_after, pick, play, scene_title, steps_of }
import ../rules/season { Night }

with test_tabs

fn can_prompt(tab: BrowserTab) -> Bool { tab.is_visible("Give a prompt") }

fn preview(tab: BrowserTab) -> List<Text> { tab.texts(css(".preview p, .preview .step")) }

// What the open dialog offers for one singer.
fn options_for(name: Str, tab: BrowserTab) -> List<Text> {
  tab.click(name)
  tab.texts(css(".options label"))
}

test "a whisper can be looked at, backed out of, given, reloaded and undone" {
  tab = open_after("monday-ox")
  pick(tab, :whisper(:meringa, :revenge(:mestolo)))
  expect preview(tab) == [
    "Meringa swears revenge on Mestolo.",
    "She'd have this scheme, wanting revenge on Mestolo:",
    "Fetch the vinegar",
    "Poison Mestolo",
  ]
  tab.click("Back out")
  expect scene_title(tab) == "Zuppo is exiled" and can_prompt(tab)

  give(tab, :whisper(:meringa, :revenge(:mestolo)))
  if each(false, true) { tab.reload() }
  expect scene_title(tab) == "The prompter whispers to Meringa"
  expect tab.texts(css(".news")) == ["Meringa swears revenge on Mestolo."]
  expect tab.texts(css(".verses dt")) == ["Meringa"]
    and drawn_with(".open-mouth", tab) == [:meringa]
  expect steps_of(:meringa, tab) == ["Fetch the vinegar", "Poison Mestolo"]
  expect not tab.has_text(css("[data-schemer=meringa]"), "marry")
  expect tab.is_visible("After 2 more scenes: the cook takes Mestolo to serve the gravy.")
  expect tab.count(css(".played .dot")) == 0 and not can_prompt(tab)

  tab.click("Undo")
  expect scene_title(tab) == "Zuppo is exiled" and can_prompt(tab)
  expect tab.count(css(".prompter")) == 0
}

test "a slipped prop shortens a scheme, and the next act has a prompt of its own" {
  tab = open_after("monday-ox")
  give(tab, :slip(:forchetta, :vinegar))
  expect tab.texts(css(".news")) == ["Forchetta has the vinegar."]
  expect drawn_with(".vinegar", tab) == [:forchetta]
  expect steps_of(:forchetta, tab) == ["Poison Coltello"]
  play(tab, "forchetta")
  expect drawn_with(".spectral", tab) == [:coltello] and not can_prompt(tab)
  expect tab.is_visible("After 1 more scene: the cook takes Mestolo to serve the gravy.")
  play(tab, "meringa death dolcina")
  tab.click("Make room")
  tab.click("Give a prompt")
  singers = tab.texts(css(".singers label"))
  expect singers == ["Zuppo", "Dolcina", "Forchetta", "Meringa"]
  for name in singers {
    options = options_for(name, tab)
    expect options.has("The napkin") and not options.has("The honey")
    expect not options.any(option => option.contains("Coltello") or option.contains("Mestolo"))
  }
}

test "no prompt is offered at the overture, or while an excuse is owed" {
  expect not can_prompt(open_after(each("monday-", "monday-o")))
}

test "only what's allowed is offered" {
  tab = open_after("monday-ox")
  tab.click("Give a prompt")
  singers = tab.texts(css(".singers label"))
  expect singers == ["Dolcina", "Mestolo", "Coltello", "Forchetta", "Meringa"]
  for name in singers {
    expect not options_for(name, tab).join(" ").contains("Zuppo")
  }

  expect options_for("Mestolo", tab) == [
    "Love for Dolcina", "Love for Coltello", "Love for Meringa", "Revenge on Dolcina",
    "Revenge on Coltello", "Revenge on Forchetta", "Revenge on Meringa", "The cocktail sword",
    "The vinegar", "The honey", "The shopping list", "The napkin",
  ]
  expect options_for("Meringa", tab).has("The throne")
  expect not options_for("Coltello", tab).has("The throne")
  tab.click("Love for Dolcina")
  expect preview(tab) == [
    "Coltello falls for Dolcina all over again.",
    "He'd have this scheme, wanting to marry Dolcina:",
    "Fetch the honey",
    "Bewitch Dolcina",
    "Marry Dolcina",
  ]

  // What was picked for one singer isn't given to the next.
  tab.click("Meringa")
  expect tab.is_disabled("Give this prompt") and not tab.is_checked("Love for Dolcina")
}

test "a prisoner can be whispered to, and a whisper can bring about his rescue" {
  tab = open_after("friday-oidfoifo")
  tab.click("Give a prompt")
  options = options_for("Coltello", tab)
  expect options.has("Love for Forchetta") and not tab.is_visible("Slip a prop")
  for name in tab.texts(css(".singers label")) {
    expect not options_for(name, tab).has("Revenge on Coltello")
  }

  expect tab.is_visible("Slip a prop")
  tab.press("escape")
  give(tab, :whisper(:dolcina, :love(:coltello)))
  expect tab.texts(css(".news")) == ["Dolcina falls for Coltello."]
  expect steps_of(:dolcina, tab) == ["Fetch the napkin", "Rescue Coltello", "Marry Coltello"]
  expect not can_prompt(tab)
}

test "when nobody has a scheme, a whisper may give someone one, or leave it to the peas" {
  tab = open_after("monday-oilmoedozzox")
  expect tab.is_visible("Send on the peas")
  pick(tab, :whisper(:meringa, :throne))
  expect preview(tab)
    == ["Meringa sets her heart on the throne.", "But she'd see no way.", "She'd have no scheme."]
  tab.click("Give this prompt")
  tab.click("Send on the peas")
  expect scene_title(tab) == "Intermezzo"
  tab.click("Undo")
  tab.click("Undo")
  give(tab, :whisper(:meringa, :love(:forchetta)))
  expect not tab.is_visible("Send on the peas")
  expect steps_of(:meringa, tab) == ["Fetch the honey", "Bewitch Forchetta", "Marry Forchetta"]
}

test "a singer who'd see no way to a whisper is shown with the scheme that they'd fall back on" {
  tab = open_after("monday-oxdfoe")
  pick(tab, :whisper(:forchetta, :throne))
  expect preview(tab) == [
    "Forchetta sets her heart on the throne.",
    "But she'd see no way.",
    "She'd have this scheme, wanting revenge on Coltello:",
    "Poison Coltello",
  ]
}

test "in random evenings, the dialog offers every allowed prompt, and its preview comes true" {
  set_time_limit(120s)
  night = each(Night.all)
  tab = open_tab("/")
  attend(tab, night)
  var so_far = Opera(night)
  for move in opera.random_opera(night, Int(night)).moves() {
    allowed = so_far.offered_prompts()
    expect can_prompt(tab) != allowed.is_empty()
    if move is :prompt(prompt) {
      pick(tab, prompt)
      theirs = allowed.filter(other => other.singer() == prompt.singer())
      expect tab.texts(css(".options label")) == theirs.map(phrases.offer)
      foreseen = tab.texts(css(".tidings, .preview .step"))
      tab.click("Give this prompt")
      expect tab.texts(css(".news")) + steps_of(prompt.singer(), tab) == foreseen
    } else {
      playing.play_move(tab, move)
    }

    expect so_far.play(move)
  }
}

test "a move in another tab closes the dialog, so that a stale preview is never given" {
  tab = open_after("monday-ox")
  pick(tab, :slip(:forchetta, :honey))
  expect tab.count(css(".prompter")) == 1
  other = open_tab("/")
  if each(true, false) { play(other, "meringa") } else { give(other, :slip(:dolcina, :cloak)) }
  expect tab.count(css(".prompter")) == 0 and tab.screen() == other.screen()
}

test "a double click gives the prompt, and plays no scheme after it" {
  tab = open_after("monday-ox")
  pick(tab, :slip(:forchetta, :vinegar))
  tab.double_click("Give this prompt")
  expect scene_title(tab) == "The prompter slips Forchetta the vinegar"
}

test "a prompt can be given by keyboard, and the cards come next" {
  set_time_limit(120s)
  tab = open_after("monday-ox")
  tab.focus(css("[data-schemer=meringa]"))
  for key in ["tab", "enter", "escape"] { tab.press(key) }
  expect tab.is_focused("Give a prompt")
  for key in ["enter", "right", "tab", "space", "down"] { tab.press(key) }
  expect preview(tab)[0] == "Mestolo falls for Coltello."
  for key in ["tab", "tab", "enter"] { tab.press(key) }
  expect scene_title(tab) == "The prompter whispers to Mestolo"
  tab.press("tab")
  expect tab.is_focused(css("[data-schemer=dolcina]"))
}

test "on a phone, the dialog fits, and a prompt brings the stage back into view" {
  set_time_limit(120s)
  tab = open_after("monday-ox")
  (width, height) = each((360, 740), (320, 568))
  tab.resize(width, height)
  pick(tab, :whisper(:meringa, :love(:forchetta)))
  box = tab.bounding_box(css(".prompter"))
  expect box.x >= 0.0
    and box.x + box.width <= F64(width)
    and box.y >= 0.0
    and box.y + box.height <= F64(height)
  expect not tab.overflows_horizontally(css("html, .prompter, .prompter label"))
  tab.click("Give this prompt")
  expect tab.bounding_box(css(".tableau")).y >= 0.0
}
