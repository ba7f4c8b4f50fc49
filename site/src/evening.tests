import test_tabs { BrowserTab, css, open_blank_tab, open_tab, wait }
import ./playing { play_monday, scene_title }
import ./rules/ticket
import ./saves { save_of, written }

with test_tabs

test "a reload, or a second tab, takes up where the evening was" {
  tab = open_tab("/")
  playing.play(tab, "death forchetta")
  tab.reload()
  expect scene_title(tab) == "Forchetta fetches the vinegar"
  playing.play(open_tab("/"), "forchetta")
  expect scene_title(tab) == "Forchetta poisons Coltello"
}

test "Undo takes back one choice at a time, as far as the overture" {
  tab = open_tab("/")
  playing.play(tab, "death")
  tab.click("Undo")
  playing.play(tab, "exile")
  expect scene_title(tab) == "Zuppo is exiled"
  tab.click("Undo")
  tab.click("Undo")
  expect scene_title(tab) == "A love duet" and tab.is_disabled("Undo")
}

test "starting over asks first" {
  tab = open_tab("/")
  playing.play(tab, "exile")
  tab.click("Start over")
  tab.click("Cancel")
  expect scene_title(tab) == "Zuppo is exiled"
  tab.click("Start over")
  tab.click("Tear it up")
  expect scene_title(tab) == "A love duet"
}

test "starting over clears the night that was asked about, even if another tab has moved on" {
  tab = open_tab("/")
  playing.play(tab, "exile")
  tab.click("Start over")
  other = open_tab("/")
  playing.attend(other, :friday)
  playing.play(other, "death")
  tab.click("Tear it up")
  tab.click("Season")
  expect tab.texts(css(".reached")) == ["", "", "", "", "In Act I", "", ""]
}

test "each night keeps its own libretto and its own stars" {
  tab = open_tab("/")
  play_monday(tab)
  tab.click("On to Tuesday")
  expect tab.is_visible("The Marriage of Forchetta") and scene_title(tab) == "A love duet"
  playing.play(tab, "exile")
  tab.click("Season")
  expect tab.texts(css(".reached")) == ["★★★", "In Act I", "", "", "", "", ""]
  tab.click(css("[data-night=monday]"))
  expect scene_title(tab) == "Finale"
}

test "a save that gives the borrowed tenor a scene is cut short, and can be played on" {
  tab = open_tab("/")
  moves = written([:go_on, :explain(:exile), :follow(:zuppo), :follow(:dolcina)])
  tab.store(:local, "season", save_of(:monday, [(:monday, moves)]))
  expect scene_title(tab) == "Zuppo is exiled"
  playing.play(tab, "meringa")
  expect scene_title(tab) == "Meringa fetches the honey"
}

// This is in the form that people's browsers already hold, and has every kind of move.
const old_save = `{"night":"friday","moves":[["friday",["go_on",{"explain":"exile"},`
  + `{"follow":"mestolo"},{"follow":"mestolo"},"go_on",{"explain":"death"},{"follow":"forchetta"},`
  + `"go_on",{"follow":"dolcina"},{"follow":"dolcina"},"go_on",{"explain":"exile"},`
  + `{"follow":"dolcina"},"go_on",{"follow":"zuppo"},"go_on",{"explain":"enchantment"},`
  + `{"follow":"meringa"},"go_on",{"follow":"dolcina"},{"follow":"meringa"},"go_on"]],`
  + `["wednesday",["go_on",{"explain":"enchantment"},{"follow":"coltello"}]]]}`

test "an old save holds the evenings that it did" {
  tab = open_tab("/")
  tab.store(:local, "season", old_save)
  tab.reload()
  expect scene_title(tab) == "Finale"

  // pinned/ has the stories that these links tell.
  for code in ["friday-oxmmoifoddoxdozoerodro", "wednesday-oel"] {
    playing.attend(tab, ticket.opera_of(code).night)
    tab.click("Libretto")
    tab.click("Copy a link")
    expect tab.copied() is some(link) and link.ends_with("/?libretto={code}")
  }
}

test "the show goes on when nothing can be saved" {
  tab = open_tab("/")
  tab.set_storage_full(true)
  playing.play(tab, "exile meringa")
  expect scene_title(tab) == "Meringa fetches the honey"
}

const unreadable_notice = "Your saved evenings couldn't be read, so the season starts afresh."

fn cut_short_notice(day: Str) -> Text {
  "Part of {day}'s performance couldn't be replayed. It goes on from here."
}

// Monday gives a scene to the borrowed tenor. Wednesday is on stage, and ends with this move.
fn spoiled_monday(last: Move = :follow(:coltello)) -> Text {
  save_of(:wednesday, [
    (:monday, written([:go_on, :explain(:exile), :follow(:zuppo), :follow(:dolcina)])),
    (:wednesday, written([:go_on, :explain(:enchantment), last])),
  ])
}

// Monday is finished and on stage. Friday has something that isn't a move among its moves.
fn misprinted_friday(misprint: Text) -> Text {
  save_of(:monday, [
    (:monday, written(ticket.opera_of("monday-oxpdsddoxfozafrfoefomoxvmfmommo").moves())),
    (:friday, written([:go_on, :explain(:exile)]) + [misprint] + written([:follow(:mestolo)])),
  ])
}

fn open_with(season: Str) -> BrowserTab {
  tab = open_blank_tab()
  tab.store(:local, "season", season)
  tab.visit("/")
  tab
}

fn notices(tab: BrowserTab) -> List<Text> { tab.texts(css(".notice [role=alert]")) }

test "an unreadable save gets a notice, and is set aside at the next move" {
  tab = open_with("rubbish")
  expect tab.is_visible("La Zuppa del Destino") and scene_title(tab) == "A love duet"
  expect notices(tab) == [unreadable_notice]
  tab.click("Cue the tenor's high note")
  expect notices(tab).is_empty()
  tab.reload()
  expect scene_title(tab) == "The Hand takes Zuppo" and notices(tab).is_empty()
  expect tab.stored(:local, "season.unread") == "rubbish"
}

test "a save is unreadable if more than a move is amiss" {
  (sound, damaged) =
    each((`["wednesday",`, `["someday",`), (`["wednesday",`, `["sunday",42],["wednesday",`))
  tab = open_with(old_save.replace(sound, damaged))
  expect scene_title(tab) == "A love duet" and notices(tab) == [unreadable_notice]
}

test "a first visit or a sound save gets no notice" {
  tab = if each(true, false) { open_tab("/") } else { open_with(old_save) }
  expect notices(tab).is_empty()
}

test "a save with no moves, or an unreadable first one, opens at its night's overture" {
  is_cut_short = each(false, true)
  tab = open_with(save_of(:friday, if is_cut_short { [(:friday, ["42"])] } else { [] }))
  expect tab.is_visible("Così Fan Tutti-Frutti") and scene_title(tab) == "A love duet"
  expect tab.is_disabled("Undo")
  expect notices(tab) == if is_cut_short { [cut_short_notice("Friday")] } else { [] }
}

test "a save whose moves are under a damaged name is unreadable, and not just empty" {
  tab = open_with(`{"night":"friday","mves":[["friday",["go_on",{"explain":"exile"}]]]}`)
  expect tab.is_visible("La Zuppa del Destino") and scene_title(tab) == "A love duet"
  expect notices(tab) == [unreadable_notice]
}

test "a night that's cut short gets a notice when it comes on stage" {
  tab = open_with(spoiled_monday())
  wednesday = tab.screen()
  expect tab.is_visible("The Magic Whisk") and notices(tab).is_empty()
  playing.attend(tab, :monday)
  expect scene_title(tab) == "Zuppo is exiled"
  expect notices(tab) == [cut_short_notice("Monday")]
  playing.play(tab, "meringa")
  expect notices(tab).is_empty()
  tab.reload()
  expect scene_title(tab) == "Meringa fetches the honey" and notices(tab).is_empty()
  playing.attend(tab, :wednesday)
  expect tab.screen() == wednesday
}

test "a move that can't be read cuts its own night short, and no other" {
  tab = open_with(misprinted_friday(each(`{"follow":"nobody"}`, "42")))
  expect scene_title(tab) == "Finale" and tab.texts(css(".stars")) == ["★★★"]
  expect notices(tab).is_empty()
  playing.attend(tab, :friday)
  expect scene_title(tab) == "Zuppo is exiled" and notices(tab) == [cut_short_notice("Friday")]
}

test "the notice of an unreadable move outlasts moves on other nights, and ends with its own" {
  tab = open_with(misprinted_friday(`{"follow":"nobody"}`))
  tab.click("Undo")
  tab.reload()
  expect scene_title(tab) == "Mestolo rallies the peas" and notices(tab).is_empty()
  playing.attend(tab, :friday)
  expect notices(tab) == [cut_short_notice("Friday")]
  playing.play(tab, "mestolo")
  tab.reload()
  expect scene_title(tab) == "Mestolo serenades Forchetta" and notices(tab).is_empty()
  playing.attend(tab, :monday)
  expect scene_title(tab) == "Mestolo rallies the peas"
}

// This is in the form that's saved, and has every kind of prompt.
const prompted_save = `{"night":"monday","moves":[`
  + `["monday",["go_on",{"explain":"exile"},{"prompt":{"slip":["forchetta","vinegar"]}}]],`
  + `["tuesday",["go_on",{"explain":"exile"},{"prompt":{"whisper":["meringa","throne"]}}]],`
  + `["friday",["go_on",{"explain":"exile"},{"prompt":{"whisper":["meringa",{"love":"dolcina"}]}}]],`
  + `["sunday",["go_on",{"explain":"exile"},{"prompt":{"whisper":["meringa",{"revenge":"dolcina"}]}}]]]}`

test "a saved prompt is replayed" {
  tab = open_with(prompted_save)
  for (night, news) in [
    (Night.monday, "Forchetta has the vinegar."),
    (:tuesday, "Meringa sets her heart on the throne."),
    (:friday, "Meringa falls for Dolcina."),
    (:sunday, "Meringa swears revenge on Dolcina."),
  ] {
    playing.attend(tab, night)
    expect tab.texts(css(".news")) == [news] and notices(tab).is_empty()
  }
}

test "a save with a second prompt in one act is cut short there" {
  moves: List<Move> = [
    :go_on,
    :explain(:exile),
    :prompt(:slip(:forchetta, :vinegar)),
    :follow(:forchetta),
    :prompt(:slip(:meringa, :honey)),
  ]
  tab = open_with(save_of(:monday, [(:monday, written(moves))]))
  expect scene_title(tab) == "Forchetta poisons Coltello"
    and notices(tab) == [cut_short_notice("Monday")]
}

test "a night gets a notice just when some of its saved moves weren't replayed" (
  night: Night,
  seed: Int,
  played: u8,
  added: List<Move>,
) {
  set_time_limit(120s)
  var moves = opera.random_opera(night, seed).moves()
  moves.truncate(Int(played) % (moves.size + 1))
  moves.extend(added)
  tab = open_with(save_of(night, [(night, written(moves))]))
  if Opera.replay(night, moves).moves() == moves {
    expect notices(tab).is_empty()
  } else {
    expect notices(tab) == [cut_short_notice(night.day)]
  }
}

test "wherever a night has an unreadable move, it goes on from there with a notice" {
  set_time_limit(120s)
  evening = opera.random_opera(:friday, 1)
  var moves = written(evening.moves())
  place = each(0, 1, 12, moves.size - 1, moves.size)
  moves.insert(place, each("null", `{"prompt":{"slip":["zuppo"]}}`))
  tab = open_with(save_of(:monday, [
    (:friday, moves),
    (:monday, written([:go_on, :explain(:death)])),
  ]))
  expect scene_title(tab) == "Zuppo is presumed dead" and notices(tab).is_empty()

  // Saving another night mustn't hush the loss up.
  tab.click("Undo")
  tab.reload()
  playing.attend(tab, :friday)
  expect notices(tab) == [cut_short_notice("Friday")]
  tab.click("Libretto")
  expect tab.count(css(".plate")) == place + 1
}

test "whichever character of a save is lost, its moves are kept or the player is told" {
  set_time_limit(5m)
  sound = save_of(:monday, [(:monday, written([:go_on, :explain(:exile), :follow(:meringa)]))])
  tab = open_tab("/")
  for at in 0..sound.size {
    tab.store(:local, "season", sound[..at] + sound[at + 1..], is_heard: false)
    tab.reload()
    expect notices(tab).is_empty() == (scene_title(tab) == "Meringa fetches the honey")
  }
}

test "a notice stays until it's dismissed, whatever else the player looks at" {
  (season, notice) =
    each(("rubbish", unreadable_notice), (spoiled_monday(), cut_short_notice("Monday")))
  tab = open_with(season)
  for night in [Night.monday, :friday, :monday] { playing.attend(tab, night) }
  wait(10m)
  tab.click("Libretto")
  expect notices(tab) == [notice]
  tab.click("Dismiss")
  for night in [Night.monday, :friday, :monday] {
    playing.attend(tab, night)
    expect notices(tab).is_empty()
  }
}

test "a move ends a notice in every tab, or in its own if it can't be saved" {
  (season, notice) =
    each(("rubbish", unreadable_notice), (spoiled_monday(), cut_short_notice("Monday")))
  is_full = each(false, true)
  tab = open_with(season)
  other = open_tab("/")
  playing.attend(other, :monday)
  expect notices(tab) == [notice] and notices(other) == [notice]
  tab.set_storage_full(is_full)
  tab.click(css(".cue, [data-schemer=meringa]"))
  expect notices(tab).is_empty()
  if not is_full { expect notices(other).is_empty() }
}

test "dismissing one notice doesn't hide the next" {
  tab = open_with("rubbish")
  tab.click("Dismiss")
  for wrong_move in [Move.follow(:zuppo), :go_on] {
    tab.store(:local, "season", spoiled_monday(last: wrong_move))
    expect notices(tab) == [cut_short_notice("Wednesday")]
    tab.click("Dismiss")
    playing.attend(tab, :monday)
    expect notices(tab) == [cut_short_notice("Monday")]
    tab.click("Dismiss")
    playing.play(tab, "meringa")
  }
}

test "a tab that's open when the save becomes unreadable loses nothing, and saves it again" {
  tab = open_with(old_save)
  tab.store(:local, "season", "rubbish", is_heard: each(true, false))
  expect scene_title(tab) == "Finale" and notices(tab).is_empty()
  tab.click("Undo")
  tab.click("Sing the finale")
  expect tab.stored(:local, "season") == old_save
}

test "on a phone, a notice comes into view, covers nothing, and isn't printed" {
  set_time_limit(120s)
  tab = open_with(old_save.replace(`"wednesday",["go_on",`, `"saturday",[`))
  tab.resize(360, 740)
  tab.click("On to Saturday")
  expect notices(tab) == [cut_short_notice("Saturday")]
  box = tab.bounding_box(css(".notice"))
  expect box.y >= 0.0 and box.y + box.height <= 740.0
  expect not box.overlaps(tab.bounding_box(css(".auditorium")))
  expect not tab.overflows_horizontally(css("html, .notice"))
  tab.set_printing(true)
  expect notices(tab).is_empty()
}
