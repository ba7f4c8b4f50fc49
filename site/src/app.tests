import test_tabs { css, open_tab, wait }
import ./playing { attend, drawn_with, open_after, play, scene_title }
import ./rules/critic
import ./rules/season { Night }

with test_tabs

test "the curtain rises on the whole company, with the ladle as king" {
  tab = open_tab("/")
  expect tab.count(css(".figure")) == 6
  expect tab.count(css(".crown")) == 1 and tab.count(css("[data-singer=mestolo] .crown")) == 1
}

test "the hand takes the tenor, and each excuse does what its card says" {
  (excuse, effects) = each(
    ("exile", "Dolcina sets her heart on the throne."),
    ("enchantment", "Dolcina falls for Coltello."),
    ("death", "Dolcina swears revenge on Coltello. Dolcina no longer loves Zuppo."),
  )
  tab = open_tab("/")
  tab.click("Cue the tenor's high note")
  expect tab.count(css("[data-singer=zuppo] .hand")) == 1
  expect tab.has_text(css(".direction"), "The cook needs the tenor to stir the soup.")
  expect tab.texts(css("[data-excuse={excuse}] .effects")) == [effects]
  play(tab, excuse)
  expect tab.texts(css(".news")) == [effects]
  expect tab.count(css(".stand-in")) == 1 and tab.count(css(".stand-in.zuppo.{excuse}")) == 1
  expect tab.count(css("[data-singer=zuppo], [data-schemer=zuppo]")) == 0
}

test "the Exile card has a king vow to keep his throne, and so does the scene" {
  tab = open_tab("/")
  attend(tab, :friday)
  play(tab, "death meringa meringa")
  tab.click("Sing on regardless")
  expect tab.texts(css("[data-excuse=exile] .effects")) == ["Mestolo vows to keep the throne."]
  play(tab, "exile")
  expect tab.texts(css(".news")) == ["Mestolo vows to keep the throne."]
  expect tab.has_text(css(".verses"), "I'll keep this throne")
}

test "an exile whose wife reigns comes home to keep the throne, and an unmarried one to claim it" {
  tab = open_after("monday-oxmmoxfo")
  expect tab.has_text(css(".verses"), "And who should rule this drawer, I ask, but I?")
  expect tab.texts(css(".news")) == ["Zuppo sets his heart on the throne."]
  play(tab, "coltello coltello enchantment dolcina")
  tab.click("Make room")
  expect drawn_with(".crown", tab) == [:forchetta]
  expect tab.texts(css(".verses dt")) == ["Mestolo", "Forchetta"]
  expect tab.has_text(css(".verses"), "I'm home to keep my throne")
  expect tab.texts(css(".news")) == ["Mestolo vows to keep the throne."]
}

test "the news says when a love or a revenge is an old one" {
  (code, news) = each(
    ("monday-oelloido", "Zuppo falls for Dolcina all over again."),
    (
      "monday-oifmoi",
      "The throne is empty. Forchetta swears revenge on Coltello all over again. "
        + "Forchetta no longer loves Mestolo. Meringa no longer loves Mestolo.",
    ),
  )
  tab = open_after(code)
  expect tab.texts(css(".news")) == [news]
}

test "the Enchantment card names the beloved, even one who's loved and won already" {
  tab = open_after("friday-oedro")
  news = "Dolcina falls for Coltello all over again."
  expect tab.texts(css("[data-excuse=enchantment] .effects")) == [news]
  expect tab.texts(css("[data-excuse=death] .effects")) == ["Dolcina swears revenge on Coltello."]
  play(tab, "enchantment")
  expect tab.texts(css(".news")) == [news]
}

test "a singer in the dishwasher swears revenge silently, on the stage and in the libretto" {
  (code, news) = each(
    (
      "monday-oed",
      "Dolcina and Coltello are married. "
        + "In the dishwasher, Zuppo silently swears revenge on Coltello.",
    ),
    (
      "tuesday-oxmroilol",
      "Mestolo and Coltello are married. "
        + "In the dishwasher, Forchetta silently swears revenge on Coltello all over again. "
        + "Meringa swears revenge on Coltello.",
    ),
  )
  tab = open_after(code)
  expect tab.texts(css(".news")) == [news]
  tab.click("Libretto")
  expect tab.texts(css(".plate:last-of-type .news")) == [news]
}

test "the card for a supposed death says that it costs the absentee the peas" {
  tab = open_after("monday-oirfoilorro")
  news = "The peas no longer back Coltello. Zuppo swears revenge on Meringa all over again."
  expect tab.texts(css("[data-excuse=death] .effects")) == [news]
  play(tab, "death")
  expect tab.texts(css(".news")) == [news]
}

test "the news says when a haunting ends, on the stage and in the libretto" {
  (code, news) = each(
    (
      "wednesday-oivmdffoifofmoepzvzofoero",
      "Mestolo is alive again. Mestolo no longer haunts Forchetta. Mestolo falls for Meringa.",
    ),
    (
      "monday-oiffoilorroerofoifo",
      "Coltello is alive again. Coltello no longer haunts Forchetta. Coltello falls for Forchetta.",
    ),
  )
  tab = open_after(code)
  expect tab.texts(css(".news")) == [news]
  tab.click("Libretto")
  expect tab.texts(css(".plate:last-of-type .news")) == [news]
}

test "a haunting keeps its star until the ghost returns, as Help says" {
  tab = open_after("wednesday-oivmdffoifofmoepzvzofoero")
  expect not tab.texts(css(".granted .wish")).has("Forchetta haunted")
  tab.click("Undo")
  expect tab.texts(css(".granted .wish")).has("Forchetta haunted")
  tab.click("Help")
  expect tab.has_text(
    css("[data-deed=haunt]"),
    "A haunting lasts while its ghost is in the dishwasher, and ends when the ghost returns alive.",
  )
}

test "everyone who's left has a scheme, and only a changed one is marked as new" {
  tab = open_tab("/")
  play(tab, "exile")
  expect tab.texts(css(".motive")) == [
    "Dolcina wants the throne",
    "Mestolo wants to marry Forchetta",
    "Coltello wants the throne",
    "Forchetta wants revenge on Coltello",
    "Meringa wants to marry Mestolo",
  ]
  expect tab.texts(css(".bystander")) == ["Zuppo is exiled (in the dishwasher)."]
  expect tab.count(css(".afresh")) == 1 and tab.count(css("[data-schemer=dolcina] .afresh")) == 1
}

test "a scene plays the first step of a scheme, and rivals plan round it" {
  tab = open_tab("/")
  play(tab, "exile")
  steps = css("[data-schemer=dolcina] .step")
  expect tab.texts(steps) == ["Fetch the cocktail sword", "Rally the peas", "Overthrow Mestolo"]
  play(tab, "dolcina")
  expect tab.count(css("[data-singer=dolcina] .prop.sword")) == 1
  expect tab.texts(steps) == ["Rally the peas", "Overthrow Mestolo"]
  expect tab.count(css(".afresh")) == 1 and tab.count(css("[data-schemer=coltello] .afresh")) == 1
}

test "a character with no scheme says why" {
  tab = open_tab("/")
  play(tab, "exile forchetta forchetta enchantment")
  expect tab.is_visible("Forchetta wants nothing more, for now.")
  expect tab.is_visible("Dolcina wants the throne, and to marry Zuppo. But she sees no way.")
  expect tab.count(css(".spectral")) == 1
    and tab.count(css("[data-singer=coltello] .spectral")) == 1
}

test "a singer who has only a roundabout way gets a card for it, as the preview says" {
  tab = open_after("tuesday-oemfoe")
  playing.pick(tab, :slip(:meringa, :honey))
  expect tab.is_visible("She'd have this scheme, wanting revenge on Forchetta:")
  foreseen = tab.texts(css(".preview .step"))
  tab.click("Give this prompt")
  expect tab.texts(css(".motive")) == [
    "Dolcina wants to marry Coltello",
    "Coltello wants the throne",
    "Meringa wants revenge on Forchetta",
  ]
  steps = tab.texts(css("[data-schemer=meringa] .step"))
  expect steps == foreseen and steps[..2].sorted() == ["Fetch the cocktail sword", "Rally the peas"]
  expect steps[2..] == ["Overthrow Mestolo", "Bewitch Mestolo", "Marry Mestolo, to spite Forchetta"]
  expect tab.texts(css("[data-schemer=dolcina] .step, [data-schemer=coltello] .step"))
    == ["Marry Coltello", "Fetch the cocktail sword", "Rally the peas", "Overthrow Mestolo"]
  expect tab.is_visible("Mestolo wants to marry Meringa. But he sees no way.")
}

test "the singers take turns, and the tenor stops the moment that he's borrowed" {
  tab = open_tab("/")
  expect tab.attribute(css(".singing"), "data-singer") == "dolcina"
  wait(6s)
  expect tab.attribute(css(".singing"), "data-singer") == "zuppo"
  tab.click(css(".cue"))
  expect tab.attribute(css(".singing"), "data-singer") == "dolcina"
  wait(6s)
  expect tab.count(css(".singing")) == 0
}

test "a double click plays one scene" {
  tab = open_tab("/")
  play(tab, "exile")
  tab.double_click(css("[data-schemer=forchetta]"))
  expect scene_title(tab) == "Forchetta fetches the vinegar"
}

test "the sound is off until it's asked for, and the scene is then sung again" {
  tab = open_tab("/")
  wait(20s)
  expect tab.attribute("Sound", "aria-pressed") == "false" and tab.count(css(".singing")) == 0
  tab.click("Sound")
  expect tab.attribute("Sound", "aria-pressed") == "true"
  expect tab.attribute(css(".singing"), "data-singer") == "dolcina"
}

test "the program notes give each deed's requirements" {
  tab = open_tab("/")
  tab.click("Help")
  expect tab.texts(css("[data-deed=poison] i"))
    == ["If you have the vinegar, and they don't hate you, and you don't love them:"]
  tab.press("escape")
  expect tab.count(css("[data-deed]")) == 0
}

test "the program notes say who is left with a grudge, and how a prop or the peas are lost" {
  tab = open_tab("/")
  tab.click("Help")
  expect tab.has_text(css("[data-deed=denounce]"), "jailed in the toast rack, and hate you.")
  expect tab.has_text(css("[data-deed=bewitch]"), "any other spouse, who hates you.")
  expect tab.has_text(css("[data-deed=fetch]"), "or stolen, or you're borrowed, jailed or killed.")
  expect tab.has_text(css("[data-deed=rally]"), "or your death, real or supposed.")
}

test "the welcome mentions prompts, and the program notes explain them" {
  tab = open_tab("/")
  expect tab.has_text(css(".choices"), "Once in each act, you may also give a prompt")
  tab.click("Help")
  expect tab.has_text(css(".leaflet"), "You have one prompt in each act")
  expect tab.texts(css("[data-prompt] dt")) == ["Whisper a passion", "Slip a prop"]
}

test "a character stops scheming against an enemy whom another has killed, as Help says" {
  tab = open_tab("/")
  play(tab, "death forchetta")
  expect tab.texts(css("[data-schemer=dolcina] .motive")) == ["Dolcina wants revenge on Coltello"]
  play(tab, "forchetta exile")
  expect tab.is_visible("Dolcina wants nothing more, for now.")
  tab.click("Help")
  expect tab.has_text(
    css(".leaflet"),
    "A character stops scheming against an enemy whom someone else has killed or jailed",
  )
}

test "a card lists the desires that a character isn't pursuing" {
  tab = open_tab("/")
  play(tab, "exile")
  expect tab.texts(css(".aside")) == ["Also wants to marry Zuppo.", "Also wants to marry Dolcina."]
}

test "a marriage that's made for revenge says so" {
  tab = open_tab("/")
  play(tab, "death forchetta dolcina enchantment dolcina zuppo")
  expect tab.texts(css("[data-schemer=zuppo] .step")) == ["Marry Dolcina, to spite Coltello"]
}

test "the page fits a phone, and each choice brings the stage back into view" {
  set_time_limit(120s)
  tab = open_tab("/")
  tab.resize(360, 740)
  play(tab, "exile meringa")
  expect tab.bounding_box(css(".tableau")).y >= 0.0
  expect not tab.overflows_horizontally(css("html"))
  tab.click("Libretto")
  expect not tab.overflows_horizontally(css("html"))
}

test "when nobody has a scheme, the peas keep the plot moving" {
  tab = open_tab("/")
  play(tab, "death coltello mestolo enchantment dolcina zuppo zuppo exile")
  expect tab.is_visible("Nobody has a scheme")
  tab.click("Send on the peas")
  expect scene_title(tab) == "Intermezzo" and tab.texts(css("dt")) == ["Chorus of peas"]
  tab.click("Make room")
  expect scene_title(tab) == "Mestolo returns, still warm"
}

test "each return is what the excuse's card foretold" {
  (excuse, foretold, news) = each(
    ("exile", "he'll want the throne", "Zuppo sets his heart on the throne."),
    ("enchantment", "whoever had the last scene", "Zuppo falls for Forchetta."),
    ("death", "revenge on a rival", "Zuppo swears revenge on Coltello."),
  )
  tab = open_tab("/")
  tab.click(css(".cue"))
  expect tab.has_text(css("[data-excuse={excuse}]"), foretold)
  play(tab, "{excuse} meringa coltello exile forchetta")
  tab.click("Make room")
  expect tab.texts(css(".news")) == [news] and tab.count(css(".backdrop.second")) == 1
}

test "the last borrowing's cards say that the singer won't be back, even one who was before" {
  (code, name) = each(("monday-oifdoidoddoxfofo", "Meringa"), ("sunday-oirroimomzoezozo", "Zuppo"))
  tab = open_after(code)
  promise = "{name} won't be back before the finale."
  expect tab.texts(css("[data-excuse] em")) == [promise, promise, promise]
  expect not tab.has_text(css(".choices"), "If {name} returns")
}

test "the earlier borrowings' cards say what a return would bring" {
  (code, foretold) = each(
    ("monday-o", "If Zuppo returns, he'll want the throne."),
    ("monday-oifdo", "If Mestolo returns, he'll want the throne."),
    ("monday-oifdoidoddo", "If Coltello returns, he'll want the throne."),
  )
  tab = open_after(code)
  expect tab.texts(css("[data-excuse=exile] em")) == [foretold]
}

test "the picture shows who is married, who is crowned and who is in jail" {
  tab = open_tab("/")
  attend(tab, :friday)
  play(tab, critic.winning_choices(:friday))
  expect drawn_with(".ring", tab) == [:mestolo, :meringa]
  expect drawn_with(".crown", tab) == [:mestolo]
  expect drawn_with(".toast-rack", tab) == [:zuppo]
}

test "the crown changes heads in the scene of the coup" {
  tab = open_tab("/")
  attend(tab, :friday)
  play(tab, "exile dolcina dolcina exile dolcina")
  expect scene_title(tab) == "Dolcina overthrows Mestolo"
  expect drawn_with(".crown", tab) == [:dolcina] and drawn_with(".sword", tab) == [:dolcina]
}

test "every night can be played to a finale that names each singer once" {
  set_time_limit(120s)
  tab = open_tab("/")
  for night in Night.all {
    attend(tab, night)
    play(tab, critic.winning_choices(night))
    tab.click("Sing the finale")
    expect tab.texts(css(".endings b")).join(" ")
      == "Zuppo Dolcina Mestolo Coltello Forchetta Meringa"
  }
}

test "random clicking breaks nothing" {
  set_time_limit(120s)
  open_tab("/").run_random_steps(60)
}
