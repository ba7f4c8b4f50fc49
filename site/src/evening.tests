import test_tabs { css, open_tab }
import ./playing { notices_shown, open_with, play_monday, scene_title }
import ./rules/ticket
import ./saves { old_save, save_of, written }

with test_tabs

test "a reload, or a second tab, takes up where the evening was" {
  tab = open_tab("/")
  playing.play(tab, "death forchetta")
  tab.reload()
  expect scene_title(tab) == "Forchetta fetches the vinegar"
  playing.play(open_tab("/"), "forchetta")
  expect scene_title(tab) == "Forchetta poisons Coltello"
}

test "Undo takes back one choice at a time, as far as the overture" {
  tab = open_tab("/")
  playing.play(tab, "death")
  tab.click("Undo")
  playing.play(tab, "exile")
  expect scene_title(tab) == "Zuppo is exiled"
  tab.click("Undo")
  tab.click("Undo")
  expect scene_title(tab) == "A love duet" and tab.is_disabled("Undo")
}

test "starting over asks first" {
  tab = open_tab("/")
  playing.play(tab, "exile")
  tab.click("Start over")
  tab.click("Cancel")
  expect scene_title(tab) == "Zuppo is exiled"
  tab.click("Start over")
  tab.click("Tear it up")
  expect scene_title(tab) == "A love duet"
}

test "starting over clears the night that was asked about, even if another tab has moved on" {
  tab = open_tab("/")
  playing.play(tab, "exile")
  tab.click("Start over")
  other = open_tab("/")
  playing.attend(other, :friday)
  playing.play(other, "death")
  tab.click("Tear it up")
  tab.click("Season")
  expect tab.texts(css(".reached")) == ["", "", "", "", "In Act I", "", ""]
}

test "each night keeps its own libretto and its own stars" {
  tab = open_tab("/")
  play_monday(tab)
  tab.click("On to Tuesday")
  expect tab.is_visible("The Marriage of Forchetta") and scene_title(tab) == "A love duet"
  playing.play(tab, "exile")
  tab.click("Season")
  expect tab.texts(css(".reached")) == ["★★★", "In Act I", "", "", "", "", ""]
  tab.click(css("[data-night=monday]"))
  expect scene_title(tab) == "Finale"
}

test "a save that gives the borrowed tenor a scene is cut short, and can be played on" {
  tab = open_tab("/")
  moves = written([:go_on, :explain(:exile), :follow(:zuppo), :follow(:dolcina)])
  tab.store(:local, "season", save_of(:monday, [(:monday, moves)]))
  expect scene_title(tab) == "Zuppo is exiled"
  playing.play(tab, "meringa")
  expect scene_title(tab) == "Meringa fetches the honey"
}

test "an old save holds the evenings that it did" {
  tab = open_tab("/")
  tab.store(:local, "season", old_save)
  tab.reload()
  expect scene_title(tab) == "Finale"

  // pinned/ has the stories that these links tell.
  for code in ["friday-oxmmoifoddoxdozoerodro", "wednesday-oel"] {
    playing.attend(tab, ticket.opera_of(code).night)
    tab.click("Libretto")
    tab.click("Copy a link")
    expect tab.copied() is some(link) and link.ends_with("/?libretto={code}")
  }
}

test "the show goes on when nothing can be saved" {
  tab = open_tab("/")
  tab.set_storage_full(true)
  playing.play(tab, "exile meringa")
  expect scene_title(tab) == "Meringa fetches the honey"
}

// This is in the form that's saved, and has every kind of prompt.
const prompted_save = `{"night":"monday","moves":[`
  + `["monday",["go_on",{"explain":"exile"},{"prompt":{"slip":["forchetta","vinegar"]}}]],`
  + `["tuesday",["go_on",{"explain":"exile"},{"prompt":{"whisper":["meringa","throne"]}}]],`
  + `["friday",["go_on",{"explain":"exile"},{"prompt":{"whisper":["meringa",{"love":"dolcina"}]}}]],`
  + `["sunday",["go_on",{"explain":"exile"},{"prompt":{"whisper":["meringa",{"revenge":"dolcina"}]}}]]]}`

test "a saved prompt is replayed" {
  tab = open_with(prompted_save)
  for (night, news) in [
    (Night.monday, "Forchetta has the vinegar."),
    (:tuesday, "Meringa sets her heart on the throne."),
    (:friday, "Meringa falls for Dolcina."),
    (:sunday, "Meringa swears revenge on Dolcina."),
  ] {
    playing.attend(tab, night)
    expect tab.texts(css(".news")) == [news] and notices_shown(tab).is_empty()
  }
}
