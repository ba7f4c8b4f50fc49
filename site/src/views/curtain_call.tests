import test_tabs { BrowserTab, css, open_tab, wait }
import ../playing { drawn_with, give, open_after, play, play_code, scene_title }
import ../rules/ticket

with test_tabs

data Finale { endings: List<Text>, verses: List<Text> }

// Plays a whole evening, and returns the list and the verses that the stage then shows. A reload,
// the libretto and a friend's copy of its link all have to repeat them.
fn finale_of(code: Str) -> Finale {
  tab = open_after(code)
  shown = finale_in(".stage", tab)
  expect shown.endings.size == 6 and shown.verses.size == 7
  tab.reload()
  expect finale_in(".stage", tab) == shown
  tab.click("Read the libretto")
  expect finale_in(".grand", tab) == shown

  // A friend's browser has none of this one's saved evenings.
  expect finale_in(".grand", open_tab("/?libretto={code}", browser: "friend")) == shown
  shown
}

fn finale_in(place: Str, tab: BrowserTab) -> Finale {
  lines = tab.texts(css("{place} dd"))
  var verses = List<Text>()
  for i, singer in tab.texts(css("{place} dt")) {
    verses.push("{singer}: {lines[2 * i]} / {lines[2 * i + 1]}")
  }

  Finale { endings: tab.texts(css(".endings li")), verses }
}

test "of two who wanted the same revenge, only the poisoner has had it" {
  expect finale_of("monday-oelmoxlolfoefofoedoddo").endings[..2] == [
    "Zuppo wanted revenge on Mestolo, and Dolcina has seen to it.",
    "Dolcina has had her revenge on Mestolo.",
  ]
}

test "a jailing is credited to the accuser" {
  expect finale_of("friday-oeffoidodmoxmoroerozzo").endings[4]
    == "Forchetta wanted revenge on Dolcina, and Mestolo has seen to it."
}

test "an enemy who's killed twice is credited to the second killer" {
  expect finale_of("monday-oirfoidoddoeforoemomfo").endings[..2] == [
    "Zuppo wanted revenge on Coltello, and Forchetta has seen to it.",
    "Dolcina wanted revenge on Coltello, and Forchetta has seen to it.",
  ]
}

test "the killer is named even if the ghost is in the dishwasher" {
  expect finale_of("friday-oedfoifommoxzozoemozzo").endings[..2] == [
    "Zuppo has had his revenge on Mestolo.",
    "Dolcina wanted revenge on Coltello, and Forchetta has seen to it.",
  ]
}

test "three prompts can win three stars, and are owned up to wherever the stars are shown" {
  set_time_limit(120s)
  tab = open_tab("/")
  play(tab, "exile")
  give(tab, :slip(:dolcina, :sword))
  play(tab, "dolcina dolcina exile forchetta zuppo")
  give(tab, :whisper(:forchetta, :love(:meringa)))
  play(tab, "forchetta enchantment forchetta mestolo exile")
  give(tab, :whisper(:mestolo, :revenge(:forchetta)))
  play(tab, "mestolo mestolo mestolo")
  tab.click("Sing the finale")
  expect tab.texts(css(".endings li")) == [
    "Zuppo is married to Dolcina.",
    "Dolcina reigns over the drawer.",
    "Mestolo has had his revenge on Forchetta.",
    "Coltello still wants to marry Mestolo.",
    "Forchetta languishes in the toast rack.",
    "Meringa is still exiled, and will be out when the cycle ends.",
  ]
  expect tab.texts(css(".stars, .prompted")) == ["★★★", "With three prompts"]
  tab.click("Season")
  expect tab.texts(css(".reached .stars, .reached .prompted")) == ["★★★", "With three prompts"]
  tab.click("Close")

  tab.click("Read the libretto")
  expect tab.texts(css(".stars, .prompted")) == ["★★★", "With three prompts"]
  titles = tab.texts(css(".plate h4"))
  expect titles.size == 26 and titles[3] == "4. The prompter slips Dolcina the cocktail sword"
  expect tab.texts(css(".act + .plate h4"))
    == ["1. A love duet", "10. Zuppo returns, still warm", "19. The Hand takes Meringa"]

  tab.click("Copy a link")
  query = "/?libretto=monday-oxpdsddoxfozafrfoefomoxvmfmommo"
  expect tab.copied() is some(link) and link.ends_with(query)
  expect open_tab(query, browser: "friend").texts(css(".libretto")) == tab.texts(css(".libretto"))
}

test "the critic counts one prompt, or two" {
  (code, words) = each(
    ("monday-oifdoidoddoxfofoemodpzcfo", "With one prompt"),
    ("monday-oifdoidoddoxfopdcfoemodtzfo", "With two prompts"),
  )
  expect open_tab("/?libretto={code}").texts(css(".prompted")) == [words]
}

test "an unprompted evening has no word of prompts" {
  tab = open_tab("/?libretto=monday-oifdoidoddoxfofoemodfo")
  expect tab.count(css(".plate")) == 23 and tab.texts(css(".stars")) == ["★☆☆"]
  expect not tab.screen().lower_ascii().contains("prompt")
  tab.visit("/")
  play_code(tab, "monday-oifdoidoddoxfofoemodfo")
  expect not tab.screen().lower_ascii().contains("prompt")
  tab.click("Season")
  expect tab.texts(css(".reached"))[0] == "★☆☆"
}

const three_prompts = "monday-oxpdsddoxfozafrfoefomoxvmfmommo"

test "everyone has a farewell, and the peas sing it for the one in the dishwasher" {
  expect finale_of(three_prompts).verses == [
    "Zuppo: I'm married to Dolcina! Bang the pot! / I'm in the soup for life, and like it hot.",
    "Dolcina: I reign, the smallest spoon in all the drawer! / You all may curtsy. Lower. I shall pour.",
    "Mestolo: I've served Forchetta my revenge, ice cold. / The portion was as large as I could hold.",
    "Coltello: I long to wed Mestolo, and I still / go soft, like butter on a windowsill.",
    "Forchetta: They've stuck a fork in jail. I'm doing tine, / and can't tell which are bars, and which are mine.",
    "Chorus of peas: We'll take Meringa's bow: she's exiled still, / and sends her love from somewhere past the grill.",
    "Chorus of peas: We promised you a tragedy. Instead, / we're very sorry, nobody is dead.",
  ]
}

test "a farewell takes no credit for another's revenge" {
  shown = finale_of("monday-oemfoxfofdoxdofoxzozzo").verses
  expect shown[1].starts_with("Dolcina: I've had revenge, Forchetta,")
  expect shown[2].starts_with("Mestolo: I want the throne. I want it, want it still.")
  expect shown[3]
    == "Coltello: I sought revenge, Forchetta, but I'm blunt: / Dolcina did the deed, and cut in front."
  expect shown[4].starts_with("Forchetta: I'm out of tine. I'm dead,")
  expect shown[6].starts_with("Chorus of peas: So ends our tale, with one of us laid low.")
}

test "four ghosts sing four different farewells" {
  shown = finale_of("monday-oxvfdffoedoarzzzoiroroeoollo").verses
  expect shown[0].starts_with("Zuppo: I'm dead, but I'm a tenor,")
  expect shown[1].starts_with("Dolcina: I'm dead, my dears,")
  expect shown[2].starts_with("Mestolo: I'm dead. I hoped for gravy.")
  expect shown[3].starts_with("Coltello: Revenge is mine, Mestolo!")
  expect shown[4].starts_with("Forchetta: I'm out of tine. I'm dead,")
  expect shown[6].starts_with("Chorus of peas: Such carnage!")
}

test "three suitors each name their beloved, in different words" {
  shown = finale_of("saturday-oeldoxdoddoezozoemomzo").verses
  expect shown[2].starts_with("Mestolo: ") and shown[2].contains("Coltello")
  expect shown[3].starts_with("Coltello: I long to wed Mestolo, and I still")
  expect shown[4].starts_with("Forchetta: I'm pining still to be Mestolo's bride.")
  expect shown[5].starts_with("Meringa: I still have hopes to wed Mestolo.")
}

test "one sings of wanting nothing, and another of a revenge that's still to come" {
  shown = finale_of("monday-oiddoelorroeroroizozzo").verses
  expect shown[1].starts_with("Dolcina: I want for nothing,")
  expect shown[3].starts_with("Coltello: I still intend revenge, Forchetta.")
}

test "a queen sings of her reign, and her consort of his marriage" {
  shown = finale_of("monday-oifdoidoddoxfofoemodfo").verses
  expect shown[2].starts_with("Mestolo: Though dented, I'm Forchetta's married man.")
  expect shown[4].starts_with("Forchetta: I reign!")
}

test "an absentee who has been killed is dead, in the list and in the peas' farewell" {
  (code, excused, word) = each(
    ("friday-oedfoifommoimomoezozzo", "enchanted", "enchanted"),
    ("friday-oifmoxmozfoidodoxrorro", "exiled", "exiled"),
    ("friday-oxffoilozzoxdodoipmcroffo", "presumed dead", "presumed"),
  )
  shown = finale_of(code)
  expect shown.endings[3]
    == "Coltello is dead, as well as {excused}, and will be out when the cycle ends."
  expect shown.verses[3].starts_with("Chorus of peas: ")
  expect ["Coltello", word, "really dead"].all(told => shown.verses[3].contains(told))
  expect shown.verses[6].starts_with("Chorus of peas: So ends our tale, with one of us laid low.")
}

test "an absentee whom nobody has killed is only presumed dead" {
  shown = finale_of("monday-oiddoelorroeroroizozzo")
  expect shown.endings[5] == "Meringa is still presumed dead, and will be out when the cycle ends."
  expect shown.verses[5..] == [
    "Chorus of peas: We mourn Meringa, dead, or so presumed, / and, when the cycle ends, to be exhumed.",
    "Chorus of peas: We promised you a tragedy. Instead, / we're very sorry, nobody is dead.",
  ]
}

test "an absentee who wears the crown reigns, in the list and in the peas' farewell" {
  shown = finale_of("saturday-oeldoxdoddoezozoemomzo")
  expect shown.endings == [
    "Zuppo still wants to marry Dolcina.",
    "Dolcina is still enchanted, reigns regardless, and will be out when the cycle ends.",
    "Mestolo still wants to marry Coltello.",
    "Coltello still wants to marry Mestolo.",
    "Forchetta still wants to marry Mestolo.",
    "Meringa still wants to marry Mestolo.",
  ]
  farewell = shown.verses[1]
  expect farewell.starts_with("Chorus of peas: ")
  expect ["Dolcina", "enchanted", "reigns"].all(told => farewell.contains(told))
  expect open_tab("/").texts(css(".stars")) == ["☆☆☆"]
}

test "an absentee who was jailed is only missing, in the list and in the peas' farewell" {
  code = "saturday-oerfoedodmoimodoezomzo"
  expect ticket.world_after(code).role(:dolcina).condition == :jailed
  shown = finale_of(code)
  expect shown.endings[1] == "Dolcina is still enchanted, and will be out when the cycle ends."
  expect shown.verses[1]
    == "Chorus of peas: Excuse Dolcina, still enchanted, please. / Until the spell has drained, you get the peas."
}

test "the farewells come one at a time, and Undo stops them" {
  tab = open_after(three_prompts)
  expect drawn_with(".open-mouth", tab) == [:zuppo] and tab.count(css(".peas.singing")) == 0
  wait(5s)
  expect drawn_with(".open-mouth", tab) == [:dolcina] and tab.count(css(".peas.singing")) == 0
  tab.click("Undo")
  expect scene_title(tab) == "Mestolo rallies the peas"
  for second in 0..40 {
    expect drawn_with(".open-mouth", tab) == (if second < 5 { [:mestolo] } else { [] })
    expect (tab.count(css(".peas.singing")) == 1) == (5 <= second < 9)
    wait(1s)
  }
}

test "the list, the stars and the buttons don't wait for the farewells" {
  tab = open_after(three_prompts)
  expect drawn_with(".open-mouth", tab) == [:zuppo]
  expect tab.count(css(".endings li")) == 6 and tab.texts(css(".stars")) == ["★★★"]
  expect not tab.is_disabled("On to Tuesday")
  tab.click("Read the libretto")
  expect tab.count(css(".plate")) == 26
}
