// The performance that's on stage. Only the player's moves are saved, and the opera is replayed
// from them, so nothing that's found in storage can break its rules.
import json { Json }
import storage
import ./rules/opera { Move, Opera }
import ./rules/season { Night }
import ./words/score

data Saved { night: Night = :monday, moves: Map<Night, List<Move>> = Map() }
Saved is Json

live store = storage.slot("season", Saved {})

pub live performance = performance_on(@store.value.night)
pub live scene = @performance.latest()
pub live act = @performance.act()
pub live verses = score.verses(@performance)[@performance.scenes.size - 1]

pub fn performance_on(night: Night) -> Opera {
  Opera.replay(night, @store.value.moves.get(night) else [])
}

pub fn play(move: Move) {
  var next = copy @performance
  if next.play(move) { save(next.night, next.moves()) }
}

pub fn undo() {
  var moves = @performance.moves()
  moves.pop()
  save(@performance.night, moves)
}

pub fn start_over(night: Night) { save(night, []) }

pub fn attend(night: Night) { @store.change(saved => saved.night = night) }

fn save(night: Night, moves: List<Move>) { @store.change(saved => saved.moves[night] = copy moves) }
