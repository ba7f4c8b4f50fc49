// Takes the voices on stage through their verses, one after another.
import ./evening
import ./words/score { Voice }

var turn: Size? = none

pub live voices: List<Voice> = if @turn is some(index)
    and evening.verses.get(index) is some(verse) {
  [verse.voice]
} else {
  []
}

task sing {
  restart on evening.verses

  for index in 0..evening.verses.size {
    @turn = index
    await sleep(4s)
  }

  @turn = none
}
