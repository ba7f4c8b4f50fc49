// The performance that's on stage, and the player's moves. Each is saved as it's made.
import storage
import ./notices
import ./rules/opera { Move, Opera }
import ./rules/season { Night }
import ./saves { Saved }
import ./words/score

live store = storage.slot("season", Saved {}, from_text: saves.from_text)
pub live saved = @store.value
pub live is_unreadable = @store.is_unreadable

pub live performance = performance_on(@saved.night)
pub live scene = @performance.latest()
pub live act = @performance.act()
pub live verses = score.verses(@performance)[@performance.scenes.size - 1]

pub fn performance_on(night: Night) -> Opera { saves.replay(night, @saved) }

pub fn play(move: Move) {
  var next = copy @performance
  if next.play(move) { save(next.night, next.moves()) }
}

pub fn undo() {
  var moves = @performance.moves()
  moves.pop()
  save(@performance.night, moves)
}

pub fn start_over(night: Night) { save(night, []) }

pub fn attend(night: Night) { @store.change(it => it.night = night) }

fn save(night: Night, moves: List<Move>) {
  @store.change(it => saves.record(edit it, night, moves))
  notices.forget_dismissal(:cut_short(night))
}
