// The performance that's on stage.
import ./rules/opera { Move, Opera }
import ./rules/season { running_order }
import ./words/score

pub var performance = Opera(:monday)

pub live scene = @performance.latest()
pub live act = running_order[@performance.scenes.size - 1].act
pub live verses = score.verses(@performance)[@performance.scenes.size - 1]

pub fn play(move: Move) { _ = @performance.play(move) }
