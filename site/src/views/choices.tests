import test_tabs { css, open_tab }
import ../playing { attend, open_after, scene_title, steps_of }

with test_tabs

// These are the cards for the excuses.

test "the hand takes the tenor, and each excuse does what its card says" {
  (excuse, effects) = each(
    ("exile", "Dolcina sets her heart on the throne."),
    ("enchantment", "Dolcina falls for Coltello."),
    ("death", "Dolcina swears revenge on Coltello. Dolcina no longer loves Zuppo."),
  )
  tab = open_tab("/")
  tab.click("Cue the tenor's high note")
  expect tab.count(css("[data-singer=zuppo] .hand")) == 1
  expect tab.has_text(css(".direction"), "The cook needs the tenor to stir the soup.")
  expect tab.texts(css("[data-excuse={excuse}] .effects")) == [effects]
  playing.play(tab, excuse)
  expect tab.texts(css(".news")) == [effects]
  expect tab.count(css(".stand-in")) == 1 and tab.count(css(".stand-in.zuppo.{excuse}")) == 1
  expect tab.count(css("[data-singer=zuppo], [data-schemer=zuppo]")) == 0
}

test "the Exile card has a king vow to keep his throne, and so does the scene" {
  tab = open_tab("/")
  attend(tab, :friday)
  playing.play(tab, "death meringa meringa")
  tab.click("Sing on regardless")
  expect tab.texts(css("[data-excuse=exile] .effects")) == ["Mestolo vows to keep the throne."]
  playing.play(tab, "exile")
  expect tab.texts(css(".news")) == ["Mestolo vows to keep the throne."]
  expect tab.has_text(css(".verses"), "I'll keep this throne")
}

test "the Enchantment card names the beloved, even one who's loved and won already" {
  tab = open_after("friday-oedro")
  news = "Dolcina falls for Coltello all over again."
  expect tab.texts(css("[data-excuse=enchantment] .effects")) == [news]
  expect tab.texts(css("[data-excuse=death] .effects")) == ["Dolcina swears revenge on Coltello."]
  playing.play(tab, "enchantment")
  expect tab.texts(css(".news")) == [news]
}

test "the card for a supposed death says that it costs the absentee the peas" {
  tab = open_after("monday-oirfoilorro")
  news = "The peas no longer back Coltello. Zuppo swears revenge on Meringa all over again."
  expect tab.texts(css("[data-excuse=death] .effects")) == [news]
  playing.play(tab, "death")
  expect tab.texts(css(".news")) == [news]
}

test "each return is what the excuse's card foretold" {
  (excuse, foretold, news) = each(
    ("exile", "he'll want the throne", "Zuppo sets his heart on the throne."),
    ("enchantment", "whoever had the last scene", "Zuppo falls for Forchetta."),
    ("death", "revenge on a rival", "Zuppo swears revenge on Coltello."),
  )
  tab = open_tab("/")
  tab.click(css(".cue"))
  expect tab.has_text(css("[data-excuse={excuse}]"), foretold)
  playing.play(tab, "{excuse} meringa coltello exile forchetta")
  tab.click("Make room")
  expect tab.texts(css(".news")) == [news] and tab.count(css(".backdrop.second")) == 1
}

test "the earlier borrowings' cards say what a return would bring" {
  (code, foretold) = each(
    ("monday-o", "If Zuppo returns, he'll want the throne."),
    ("monday-oifdo", "If Mestolo returns, he'll want the throne."),
    ("monday-oifdoidoddo", "If Coltello returns, he'll want the throne."),
  )
  tab = open_after(code)
  expect tab.texts(css("[data-excuse=exile] em")) == [foretold]
}

test "the last borrowing's cards say that the singer won't be back, even one who was before" {
  (code, name) = each(("monday-oifdoidoddoxfofo", "Meringa"), ("sunday-oirroimomzoezozo", "Zuppo"))
  tab = open_after(code)
  promise = "{name} won't be back before the finale."
  expect tab.texts(css("[data-excuse] em")) == [promise, promise, promise]
  expect not tab.has_text(css(".choices"), "If {name} returns")
}

// These are the cards for the schemes.

test "everyone who's left has a scheme, and only a changed one is marked as new" {
  tab = open_tab("/")
  playing.play(tab, "exile")
  expect tab.texts(css(".motive")) == [
    "Dolcina wants the throne",
    "Mestolo wants to marry Forchetta",
    "Coltello wants the throne",
    "Forchetta wants revenge on Coltello",
    "Meringa wants to marry Mestolo",
  ]
  expect tab.texts(css(".bystander")) == ["Zuppo is exiled (in the dishwasher)."]
  expect tab.count(css(".afresh")) == 1 and tab.count(css("[data-schemer=dolcina] .afresh")) == 1
}

test "a scene plays the first step of a scheme, and rivals plan round it" {
  tab = open_tab("/")
  playing.play(tab, "exile")
  expect steps_of(:dolcina, tab)
    == ["Fetch the cocktail sword", "Rally the peas", "Overthrow Mestolo"]
  playing.play(tab, "dolcina")
  expect tab.count(css("[data-singer=dolcina] .prop.sword")) == 1
  expect steps_of(:dolcina, tab) == ["Rally the peas", "Overthrow Mestolo"]
  expect tab.count(css(".afresh")) == 1 and tab.count(css("[data-schemer=coltello] .afresh")) == 1
}

test "a card lists the desires that a character isn't pursuing" {
  tab = open_tab("/")
  playing.play(tab, "exile")
  expect tab.texts(css(".aside")) == ["Also wants to marry Zuppo.", "Also wants to marry Dolcina."]
}

test "a marriage that's made for revenge says so" {
  tab = open_tab("/")
  playing.play(tab, "death forchetta dolcina enchantment dolcina zuppo")
  expect steps_of(:zuppo, tab) == ["Marry Dolcina, to spite Coltello"]
}

test "a character with no scheme says why" {
  tab = open_tab("/")
  playing.play(tab, "exile forchetta forchetta enchantment")
  expect tab.is_visible("Forchetta wants nothing more, for now.")
  expect tab.is_visible("Dolcina wants the throne, and to marry Zuppo. But she sees no way.")
  expect tab.count(css(".spectral")) == 1
    and tab.count(css("[data-singer=coltello] .spectral")) == 1
}

test "a singer who has only a roundabout way gets a card for it, as the preview says" {
  tab = open_after("tuesday-oemfoe")
  playing.pick(tab, :slip(:meringa, :honey))
  expect tab.is_visible("She'd have this scheme, wanting revenge on Forchetta:")
  foreseen = tab.texts(css(".preview .step"))
  tab.click("Give this prompt")
  expect tab.texts(css(".motive")) == [
    "Dolcina wants to marry Coltello",
    "Coltello wants the throne",
    "Meringa wants revenge on Forchetta",
  ]
  steps = steps_of(:meringa, tab)
  expect steps == foreseen and steps[..2].sorted() == ["Fetch the cocktail sword", "Rally the peas"]
  expect steps[2..] == ["Overthrow Mestolo", "Bewitch Mestolo", "Marry Mestolo, to spite Forchetta"]
  expect tab.texts(css("[data-schemer=dolcina] .step, [data-schemer=coltello] .step"))
    == ["Marry Coltello", "Fetch the cocktail sword", "Rally the peas", "Overthrow Mestolo"]
  expect tab.is_visible("Mestolo wants to marry Meringa. But he sees no way.")
}

test "when nobody has a scheme, the peas keep the plot moving" {
  tab = open_tab("/")
  playing.play(tab, "death coltello mestolo enchantment dolcina zuppo zuppo exile")
  expect tab.is_visible("Nobody has a scheme")
  tab.click("Send on the peas")
  expect scene_title(tab) == "Intermezzo" and tab.texts(css("dt")) == ["Chorus of peas"]
  tab.click("Make room")
  expect scene_title(tab) == "Mestolo returns, still warm"
}

test "a double click plays one scene" {
  tab = open_tab("/")
  playing.play(tab, "exile")
  tab.double_click(css("[data-schemer=forchetta]"))
  expect scene_title(tab) == "Forchetta fetches the vinegar"
}

test "a roundabout plan is carried on across a return, and isn't marked as new" {
  tab = open_after("tuesday-oemfoeprhr")
  expect scene_title(tab) == "Meringa rallies the peas"
  tab.click("Make room")
  expect steps_of(:meringa, tab) == [
    "Fetch the cocktail sword",
    "Overthrow Mestolo",
    "Bewitch Mestolo",
    "Marry Mestolo, to spite Forchetta",
  ]
  expect tab.count(css("[data-schemer=meringa] .afresh")) == 0
  playing.play(tab, "meringa meringa")
  expect scene_title(tab) == "Meringa overthrows Mestolo"
  expect tab.texts(css(".news")) == ["Meringa wears the crown. Mestolo swears revenge on Meringa."]
}

test "a card has all five steps of a plan to jail the heir and murder the king" {
  tab = open_after("sunday-oidroxmomloeplcloloxlor")
  expect tab.texts(css("[data-schemer=dolcina] .motive")) == ["Dolcina wants the throne"]
  expect tab.texts(css("[data-schemer=dolcina] .afresh")) == ["New plan"]
  expect steps_of(:dolcina, tab) == [
    "Rally the peas",
    "Fetch the shopping list",
    "Denounce Forchetta",
    "Poison Mestolo",
    "Take the crown",
  ]
}

// This is what's offered once the curtain has fallen.

test "after Sunday's finale, there's no next night to go on to, and no cook or prompt to come" {
  tab = open_after("sunday-oirroimomzoezozoxooddo")
  expect tab.texts(css(".choices button")) == ["Read the libretto"]
  expect tab.texts(css(".forecast, .prompt-left")) == ["The cook has gone to bed."]
}
