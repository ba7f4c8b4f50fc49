import test_tabs { css, open_tab, wait }
import ./playing { attend, notices_shown, open_with, play, scene_title }
import ./rules/opera { Opera }
import ./rules/ticket
import ./saves { old_save, save_of, written }

with test_tabs

const unreadable_notice = "Your saved evenings couldn't be read, so the season starts afresh."

fn cut_short_notice(day: Str) -> Text {
  "Part of {day}'s performance couldn't be replayed. It goes on from here."
}

// Monday gives a scene to the borrowed tenor. Wednesday is on stage, and ends with this move.
fn spoiled_monday(last: Move = :follow(:coltello)) -> Text {
  save_of(:wednesday, [
    (:monday, written([:go_on, :explain(:exile), :follow(:zuppo), :follow(:dolcina)])),
    (:wednesday, written([:go_on, :explain(:enchantment), last])),
  ])
}

// Monday is finished and on stage. Friday has something that isn't a move among its moves.
fn misprinted_friday(misprint: Text) -> Text {
  save_of(:monday, [
    (:monday, written(ticket.opera_of("monday-oxpdsddoxfozafrfoefomoxvmfmommo").moves())),
    (:friday, written([:go_on, :explain(:exile)]) + [misprint] + written([:follow(:mestolo)])),
  ])
}

test "an unreadable save gets a notice, and is set aside at the next move" {
  tab = open_with("rubbish")
  expect tab.is_visible("La Zuppa del Destino") and scene_title(tab) == "A love duet"
  expect notices_shown(tab) == [unreadable_notice]
  tab.click("Cue the tenor's high note")
  expect notices_shown(tab).is_empty()
  tab.reload()
  expect scene_title(tab) == "The Hand takes Zuppo" and notices_shown(tab).is_empty()
  expect tab.stored(:local, "season.unread") == "rubbish"
}

test "a save is unreadable if more than a move is amiss" {
  (sound, damaged) =
    each((`["wednesday",`, `["someday",`), (`["wednesday",`, `["sunday",42],["wednesday",`))
  tab = open_with(old_save.replace(sound, damaged))
  expect scene_title(tab) == "A love duet" and notices_shown(tab) == [unreadable_notice]
}

test "a first visit or a sound save gets no notice" {
  tab = if each(true, false) { open_tab("/") } else { open_with(old_save) }
  expect notices_shown(tab).is_empty()
}

test "a save with no moves, or an unreadable first one, opens at its night's overture" {
  is_cut_short = each(false, true)
  tab = open_with(save_of(:friday, if is_cut_short { [(:friday, ["42"])] } else { [] }))
  expect tab.is_visible("Così Fan Tutti-Frutti") and scene_title(tab) == "A love duet"
  expect tab.is_disabled("Undo")
  expect notices_shown(tab) == if is_cut_short { [cut_short_notice("Friday")] } else { [] }
}

test "a save whose moves are under a damaged name is unreadable, and not just empty" {
  tab = open_with(`{"night":"friday","mves":[["friday",["go_on",{"explain":"exile"}]]]}`)
  expect tab.is_visible("La Zuppa del Destino") and scene_title(tab) == "A love duet"
  expect notices_shown(tab) == [unreadable_notice]
}

test "a night that's cut short gets a notice when it comes on stage" {
  tab = open_with(spoiled_monday())
  wednesday = tab.screen()
  expect tab.is_visible("The Magic Whisk") and notices_shown(tab).is_empty()
  attend(tab, :monday)
  expect scene_title(tab) == "Zuppo is exiled"
  expect notices_shown(tab) == [cut_short_notice("Monday")]
  play(tab, "meringa")
  expect notices_shown(tab).is_empty()
  tab.reload()
  expect scene_title(tab) == "Meringa fetches the honey" and notices_shown(tab).is_empty()
  attend(tab, :wednesday)
  expect tab.screen() == wednesday
}

test "a move that can't be read cuts its own night short, and no other" {
  tab = open_with(misprinted_friday(each(`{"follow":"nobody"}`, "42")))
  expect scene_title(tab) == "Finale" and tab.texts(css(".stars")) == ["★★★"]
  expect notices_shown(tab).is_empty()
  attend(tab, :friday)
  expect scene_title(tab) == "Zuppo is exiled"
    and notices_shown(tab) == [cut_short_notice("Friday")]
}

test "the notice of an unreadable move outlasts moves on other nights, and ends with its own" {
  tab = open_with(misprinted_friday(`{"follow":"nobody"}`))
  tab.click("Undo")
  tab.reload()
  expect scene_title(tab) == "Mestolo rallies the peas" and notices_shown(tab).is_empty()
  attend(tab, :friday)
  expect notices_shown(tab) == [cut_short_notice("Friday")]
  play(tab, "mestolo")
  tab.reload()
  expect scene_title(tab) == "Mestolo serenades Forchetta" and notices_shown(tab).is_empty()
  attend(tab, :monday)
  expect scene_title(tab) == "Mestolo rallies the peas"
}

test "a save with a second prompt in one act is cut short there" {
  moves: List<Move> = [
    :go_on,
    :explain(:exile),
    :prompt(:slip(:forchetta, :vinegar)),
    :follow(:forchetta),
    :prompt(:slip(:meringa, :honey)),
  ]
  tab = open_with(save_of(:monday, [(:monday, written(moves))]))
  expect scene_title(tab) == "Forchetta poisons Coltello"
    and notices_shown(tab) == [cut_short_notice("Monday")]
}

test "a night gets a notice just when some of its saved moves weren't replayed" (
  night: Night,
  seed: Int,
  played: u8,
  added: List<Move>,
) {
  set_time_limit(120s)
  var moves = opera.random_opera(night, seed).moves()
  moves.truncate(Int(played) % (moves.size + 1))
  moves.extend(added)
  tab = open_with(save_of(night, [(night, written(moves))]))
  if Opera.replay(night, moves).moves() == moves {
    expect notices_shown(tab).is_empty()
  } else {
    expect notices_shown(tab) == [cut_short_notice(night.day)]
  }
}

test "wherever a night has an unreadable move, it goes on from there with a notice" {
  set_time_limit(120s)
  evening = opera.random_opera(:friday, 1)
  var moves = written(evening.moves())
  place = each(0, 1, 12, moves.size - 1, moves.size)
  moves.insert(place, each("null", `{"prompt":{"slip":["zuppo"]}}`))
  tab = open_with(save_of(:monday, [
    (:friday, moves),
    (:monday, written([:go_on, :explain(:death)])),
  ]))
  expect scene_title(tab) == "Zuppo is presumed dead" and notices_shown(tab).is_empty()

  // Saving another night mustn't hush the loss up.
  tab.click("Undo")
  tab.reload()
  attend(tab, :friday)
  expect notices_shown(tab) == [cut_short_notice("Friday")]
  tab.click("Libretto")
  expect tab.count(css(".plate")) == place + 1
}

test "whichever character of a save is lost, its moves are kept or the player is told" {
  set_time_limit(5m)
  sound = save_of(:monday, [(:monday, written([:go_on, :explain(:exile), :follow(:meringa)]))])
  tab = open_tab("/")
  for at in 0..sound.size {
    tab.store(:local, "season", sound[..at] + sound[at + 1..], is_heard: false)
    tab.reload()
    expect notices_shown(tab).is_empty() == (scene_title(tab) == "Meringa fetches the honey")
  }
}

test "a notice stays until it's dismissed, whatever else the player looks at" {
  (season, notice) =
    each(("rubbish", unreadable_notice), (spoiled_monday(), cut_short_notice("Monday")))
  tab = open_with(season)
  for night in [Night.monday, :friday, :monday] { attend(tab, night) }
  wait(10m)
  tab.click("Libretto")
  expect notices_shown(tab) == [notice]
  tab.click("Dismiss")
  for night in [Night.monday, :friday, :monday] {
    attend(tab, night)
    expect notices_shown(tab).is_empty()
  }
}

test "a move ends a notice in every tab, or in its own if it can't be saved" {
  (season, notice) =
    each(("rubbish", unreadable_notice), (spoiled_monday(), cut_short_notice("Monday")))
  is_full = each(false, true)
  tab = open_with(season)
  other = open_tab("/")
  attend(other, :monday)
  expect notices_shown(tab) == [notice] and notices_shown(other) == [notice]
  tab.set_storage_full(is_full)
  tab.click(css(".cue, [data-schemer=meringa]"))
  expect notices_shown(tab).is_empty()
  if not is_full { expect notices_shown(other).is_empty() }
}

test "dismissing one notice doesn't hide the next" {
  tab = open_with("rubbish")
  tab.click("Dismiss")
  for wrong_move in [Move.follow(:zuppo), :go_on] {
    tab.store(:local, "season", spoiled_monday(last: wrong_move))
    expect notices_shown(tab) == [cut_short_notice("Wednesday")]
    tab.click("Dismiss")
    attend(tab, :monday)
    expect notices_shown(tab) == [cut_short_notice("Monday")]
    tab.click("Dismiss")
    play(tab, "meringa")
  }
}

test "a tab that's open when the save becomes unreadable loses nothing, and saves it again" {
  tab = open_with(old_save)
  tab.store(:local, "season", "rubbish", is_heard: each(true, false))
  expect scene_title(tab) == "Finale" and notices_shown(tab).is_empty()
  tab.click("Undo")
  tab.click("Sing the finale")
  expect tab.stored(:local, "season") == old_save
}

test "on a phone, a notice comes into view, covers nothing, and isn't printed" {
  set_time_limit(120s)
  tab = open_with(old_save.replace(`"wednesday",["go_on",`, `"saturday",[`))
  tab.resize(360, 740)
  tab.click("On to Saturday")
  expect notices_shown(tab) == [cut_short_notice("Saturday")]
  box = tab.bounding_box(css(".notice"))
  expect box.y >= 0.0 and box.y + box.height <= 740.0
  expect not box.overlaps(tab.bounding_box(css(".auditorium")))
  expect not tab.overflows_horizontally(css("html, .notice"))
  tab.set_printing(true)
  expect notices_shown(tab).is_empty()
}
