import test_tabs { css, open_tab }
import ../playing { play, play_monday }

with test_tabs

// Each of the two weddings has left a jealous suitor.
const monday_endings: List<Text> = [
  "Zuppo is married to Dolcina.",
  "Dolcina reigns over the drawer.",
  "Mestolo still wants revenge on Meringa.",
  "Coltello still wants revenge on Zuppo.",
  "Forchetta is married to Meringa.",
  "Meringa is still enchanted, and will be out when the cycle ends.",
]

test "the finale accounts for everyone once, even the singer who never came back" {
  tab = open_tab("/")
  play_monday(tab)
  expect tab.texts(css(".endings li")) == monday_endings
  expect tab.count(css(".figure")) == 5 and tab.count(css(".stand-in.meringa")) == 1
  expect tab.texts(css(".stars")) == ["★★★"]
  expect tab.is_visible("we're very sorry, nobody is dead.")
  tab.click("Read the libretto")
  expect tab.is_visible("Coltello is alive again. Coltello falls for Dolcina.")
  expect tab.texts(css(".endings li")) == monday_endings
  expect tab.count(css(".plate .tableau")) == 23
  expect tab.texts(css(".act + .plate h4"))
    == ["1. A love duet", "9. Zuppo returns, still warm", "17. The Hand takes Meringa"]
}

test "in the libretto, the tenor is neither seen nor heard while he's away" {
  tab = open_tab("/")
  play(tab, "exile coltello meringa exile meringa")
  tab.click("Libretto")
  expect tab.count(css("dt.zuppo")) == 1 and tab.count(css("[data-singer=zuppo]")) == 2
  expect tab.count(css("[data-singer=zuppo] .open-mouth")) == 1
  tab.click("Stage")
  tab.click("Make room")
  tab.click("Libretto")
  expect tab.count(css("dt.zuppo")) == 2 and tab.count(css("[data-singer=zuppo]")) == 3
}

test "an unfinished libretto has each scene's words, and no ending" {
  tab = open_tab("/")
  play(tab, "death mestolo")
  sung = tab.texts(css("dd"))
  tab.click("Libretto")
  expect tab.texts(css("h4")) == [
    "1. A love duet",
    "2. The Hand takes Zuppo",
    "3. Zuppo is presumed dead",
    "4. Mestolo serenades Forchetta",
  ]
  expect sung[0] == "I see myself in you, though upside down!"
  expect tab.texts(css(".plate:last-of-type dd")) == sung
  expect tab.texts(css(".plate:last-of-type dt")) == ["Mestolo", "Forchetta"]
  expect tab.is_visible("The rest has yet to be sung") and tab.count(css(".endings")) == 0
}

test "the review loses a star when the last wedding is called off" {
  tab = open_tab("/")
  play_monday(tab)
  tab.click("Undo")
  tab.click("Undo")
  play(tab, "coltello")
  tab.click("Sing the finale")
  expect tab.texts(css(".stars")) == ["★★☆"] and tab.has_text(css(".review"), "a pinch short")
}

test "on hearing of an exile, a monarch, an heir and a consort each vow to keep the throne" {
  (code, dearest, news) = each(
    ("friday-oirrox", "Mestolo", "Mestolo vows to keep the throne."),
    ("monday-oemmox", "Forchetta", "Forchetta wears the crown. Forchetta vows to keep the throne."),
    ("monday-oemmoedozzox", "Forchetta", "Forchetta vows to keep the throne."),
  )
  tab = open_tab("/?libretto={code}")
  expect tab.texts(css(".plate:last-of-type .news")) == [news]
  expect tab.texts(css(".plate:last-of-type dt")) == ["Chorus of peas", dearest]
  expect tab.has_text(css(".plate:last-of-type .verses"), "I'll keep this throne")
}

test "a dearest who lacks the throne vows to take it" {
  tab = open_tab("/?libretto=monday-ox")
  expect tab.texts(css(".plate:last-of-type dt")) == ["Chorus of peas", "Dolcina"]
  expect tab.is_visible("I'll take the throne, by all my nickel chrome!")
  expect tab.texts(css(".news")) == ["Dolcina sets her heart on the throne."]
}

test "the closing chorus counts a murdered singer who's still in the dishwasher" {
  (code, murders, moral) = each(
    ("friday-oerroxdoffoxzoroxzozfo", 1, "So ends our tale, with one of us laid low."),
    ("friday-oedfoifommoxzozoemozzo", 2, "Such carnage! Such a clatter! Such a cost!"),
  )
  tab = open_tab("/?libretto={code}")
  news = tab.texts(css(".news"))
  expect news.count(line => line.contains("is a ghost.")) == murders
  expect not news.any(line => line.contains("is alive again."))
  expect tab.texts(css(".grand .verses > :last-child dd"))[0] == moral
}

test "with four exiles, the vows to win the throne and to keep it each get new words" {
  tab = open_tab("/?libretto=tuesday-oxmdoxdoddoxmomoxmoazfmmo")
  expect tab.texts(css(".plate h4")).count(title => title.ends_with(" is exiled")) == 4
  for (scene, dearest, opening) in [
    (3, "Dolcina", "If crowns can banish"),
    (7, "Mestolo", "Get up, it seems"),
    (13, "Zuppo", "Let others roam!"),
    (18, "Coltello", "What law is this"),
  ] {
    vow = ".plate:nth-of-type({scene}) .verses > :last-child"
    expect tab.texts(css("{vow} dt")) == [dearest]
    expect tab.texts(css("{vow} dd"))[0].starts_with(opening)
  }
}
