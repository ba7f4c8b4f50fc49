import ../rules/opera { Move }
import ../rules/season { Night }
import ../rules/ticket

test "a deed is sung by its doer, and answered by its target or the chorus" {
  sung = verses(opera.directed(:monday, "death forchetta forchetta"))
  expect sung.map(scene => scene.map(verse => verse.voice)) == [
    [:solo(:dolcina), :solo(:zuppo)],
    [:solo(:dolcina)],
    [:chorus, :solo(:dolcina)],
    [:solo(:forchetta), :chorus],
    [:solo(:forchetta), :solo(:coltello)],
  ]
  expect sung[3][0].couplet.starts_with("I have four points to make")
  expect sung[4][1].couplet.ends_with("with the butter down.")
}

test "an excuse that's used twice gets new words" {
  sung = verses(opera.directed(:monday, "exile coltello meringa exile"))
  expect sung[2][0].couplet.starts_with("Banished!") and sung[6][0].couplet.starts_with("Exiled!")
}

test "a vow to keep the throne uses up the turn of the lament that it replaces" {
  sung = verses(ticket.opera_of("monday-oxmfoxfolfox"))
  laments = lyrics.laments(:exile)
  expect [2, 6, 12].map(i => sung[i][1].couplet) == [laments[0], lyrics.vows_to_keep[0], laments[0]]
}

test "every scene has something to sing, in couplets" (night: Night, seed: Int) {
  set_time_limit(120s)
  for scene in verses(opera.random_opera(night, seed)) {
    expect not scene.is_empty()
    expect scene.all(verse => verse.couplet.split('/').list().size == 2)
  }
}

test "a prompted singer sings alone, and no such couplet is heard twice in an evening" {
  kind = each(0..4)
  var evening = Opera(:monday)
  while not evening.is_over() {
    wanted = evening.offered_prompts().first_where(
      prompt => kind == match prompt {
        :whisper(_, :love(_)) => 0
        :whisper(_, :revenge(_)) => 1
        :whisper(_, :throne) => 2
        :slip(_, _) => 3
      }
    )
    expect evening.play(
      wanted.map(prompt => Move.prompt(prompt)) else opera.moves_but_prompts(evening).reversed()[0]
    )
  }

  expect evening.scenes.size == 26
  sung = verses(evening)
  for i, scene in evening.scenes {
    :prompt(prompt) = scene.event else continue
    expect sung[i] is [verse] and verse.voice == :solo(prompt.singer())
    expect sung.count(other => other.any(verse => verse.couplet == sung[i][0].couplet)) == 1
  }
}

test "each ending gets its farewell, from the peas if need be, and then the chorus closes" (
  night: Night,
  seed: Int,
) {
  set_time_limit(120s)
  evening = opera.random_opera(night, seed)
  sung = verses(evening)[evening.scenes.size - 1]
  absentee = night.errands[3].singer
  expect sung.map(verse => verse.voice)
    == Singer.all.map(who => if who == absentee { Voice.chorus } else { Voice.solo(who) })
      + [Voice.chorus]
  expect sung[..6].map(verse => verse.couplet)
    == finale.endings(evening).map(ending => lyrics.farewell(ending.who, ending.fate))
  expect sung[Int(absentee)].couplet.contains(absentee.title)
  expect Set.of(sung.map(verse => verse.couplet)).size == 7
}
