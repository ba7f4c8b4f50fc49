// The performance that's on stage. Only the player's moves are saved, and the opera is replayed
// from them, so nothing that's found in storage can break its rules.
import json { Json, RawJson }
import storage
import ./rules/opera { Move, Opera }
import ./rules/season { Night }
import ./words/score

// A move that couldn't be read is none. It keeps its place, so that its night still gets a notice
// after another has been saved.
data Saved { night: Night = :monday, moves: Map<Night, List<Move?>> = Map() }
Saved is Json

// A save whose moves have yet to be read, one at a time.
data Skimmed { night: Night = :monday, moves: Map<Night, List<RawJson>> = Map() }
Skimmed is Json

pub type Loss = unreadable | cut_short(Night)

live store = storage.slot("season", Saved {}, from_text: read_season)

var has_unreadable_notice = false

// The moves that each night had when its notice was dismissed, so that new damage gets a new one.
var dismissed = Map<Night, List<Move?>>()

pub live performance = performance_on(@store.value.night)
pub live scene = @performance.latest()
pub live act = @performance.act()
pub live verses = score.verses(@performance)[@performance.scenes.size - 1]

// What the player is to be told was lost in loading. A move in any tab saves just what's on stage,
// and so ends either notice.
pub live loss: Loss? = if @has_unreadable_notice {
  :unreadable
} else if @store.value.moves.get(@performance.night) is some(saved)
    and saved.size > @performance.moves().size
    and @dismissed.get(@performance.night) != saved {
  :cut_short(@performance.night)
} else {
  none
}

// Choosing a night makes the save readable again, but the notice has to last until a move.
task track_unreadable {
  restart on @store.is_unreadable, @store.value.moves.is_empty()

  @has_unreadable_notice =
    (@has_unreadable_notice or @store.is_unreadable) and @store.value.moves.is_empty()
}

// JSON's reader skips a field that it doesn't know, so a save in which the word "moves" is damaged
// would pass for an empty season. Every evening's first move is "go_on", which gives it away.
fn read_season(text: Str) -> Saved? {
  saved = json.try_decode<Saved>(text) else try salvage(text)
  if saved.moves.is_empty() and text.contains("go_on") { none } else { saved }
}

// Reads a save in which nothing is amiss but some of the moves.
fn salvage(text: Str) -> Saved? {
  skimmed = try json.try_decode<Skimmed>(text)
  var saved = Saved { night: skimmed.night }
  for night, moves in skimmed.moves {
    saved.moves[night] = moves.map(move => json.try_decode<Move>(move.text()))
  }

  saved
}

pub fn dismiss(lost: Loss) {
  match lost {
    :unreadable => @has_unreadable_notice = false
    :cut_short(night) => @dismissed[night] = saved_moves(night)
  }
}

fn saved_moves(night: Night) -> List<Move?> { @store.value.moves.get(night) else [] }

pub fn performance_on(night: Night) -> Opera {
  var readable = List<Move>()
  for move in saved_moves(night) { readable.push(move else break) }
  Opera.replay(night, readable)
}

pub fn play(move: Move) {
  var next = copy @performance
  if next.play(move) { save(next.night, next.moves()) }
}

pub fn undo() {
  var moves = @performance.moves()
  moves.pop()
  save(@performance.night, moves)
}

pub fn start_over(night: Night) { save(night, []) }

pub fn attend(night: Night) { @store.change(saved => saved.night = night) }

fn save(night: Night, moves: List<Move>) {
  @store.change(saved => saved.moves[night] = moves.map(move => some(move)))
  @dismissed.swap_remove(night)
}
