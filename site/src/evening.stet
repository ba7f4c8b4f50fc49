// The performance that's on stage.
import storage
import ./rules/opera { Move, Opera }
import ./rules/season { Night }
import ./saves { Saved }
import ./words/score

pub type Loss = unreadable | cut_short(Night)

live store = storage.slot("season", Saved {}, from_text: saves.from_text)

var has_unreadable_notice = false

// The moves that each night had when its notice was dismissed, so that new damage gets a new one.
var dismissed = Map<Night, List<Move?>>()

pub live performance = performance_on(@store.value.night)
pub live scene = @performance.latest()
pub live act = @performance.act()
pub live verses = score.verses(@performance)[@performance.scenes.size - 1]

// What the player is to be told was lost in loading. A move in any tab saves just what's on stage,
// and so ends either notice.
pub live loss: Loss? = if @has_unreadable_notice {
  :unreadable
} else if @store.value.moves.get(@performance.night) is some(saved)
    and saved.size > @performance.moves().size
    and @dismissed.get(@performance.night) != saved {
  :cut_short(@performance.night)
} else {
  none
}

// Choosing a night makes the save readable again, but the notice has to last until a move.
task track_unreadable {
  restart on @store.is_unreadable, @store.value.moves.is_empty()

  @has_unreadable_notice =
    (@has_unreadable_notice or @store.is_unreadable) and @store.value.moves.is_empty()
}

pub fn dismiss(lost: Loss) {
  match lost {
    :unreadable => @has_unreadable_notice = false
    :cut_short(night) => @dismissed[night] = saves.moves_on(night, @store.value)
  }
}

pub fn performance_on(night: Night) -> Opera { saves.replay(night, @store.value) }

pub fn play(move: Move) {
  var next = copy @performance
  if next.play(move) { save(next.night, next.moves()) }
}

pub fn undo() {
  var moves = @performance.moves()
  moves.pop()
  save(@performance.night, moves)
}

pub fn start_over(night: Night) { save(night, []) }

pub fn attend(night: Night) { @store.change(saved => saved.night = night) }

fn save(night: Night, moves: List<Move>) {
  @store.change(saved => saves.record(edit saved, night, moves))
  @dismissed.swap_remove(night)
}
