// What's kept in the browser, and how it's read. Only the player's moves are saved, and each opera
// is replayed from them, so nothing that's found in storage can break its rules.
import json { Json, RawJson }
import ./rules/opera { Move, Opera }
import ./rules/season { Night }

// The night that's on stage, and the moves of each night that has been played.
pub data Season<M> { night: Night = :monday, moves: Map<Night, List<M>> = Map() }
pub Season<M: Json> is Json

// A move that couldn't be read is none, which is written as null. It keeps its place, so that its
// night still gets a notice after another has been saved.
pub type Saved = Season<Move?>

// Reads a save, or gives none if anything is amiss but some of its moves.
//
// Reading move by move would do for a sound save too. That's read whole since it's quicker, and
// since Stet checks a type against saved/ only if the program decodes it.
pub fn from_text(text: Str) -> Saved? {
  saved = json.try_decode<Saved>(text) else try move_by_move(text)
  if has_lost_its_moves(saved, text) { none } else { saved }
}

// Each move is decoded by itself, so that an unreadable one costs no other night anything.
fn move_by_move(text: Str) -> Saved? {
  written = try json.try_decode<Season<RawJson>>(text)
  var saved = Saved { night: written.night }
  for night, moves in written.moves {
    saved.moves[night] = moves.map(move => json.try_decode<Move>(move.text()))
  }

  saved
}

// JSON's reader skips a field that it doesn't know, so a save in which the word "moves" is damaged
// would pass for an empty season. Every evening's first move is "go_on", which gives it away.
fn has_lost_its_moves(saved: Saved, text: Str) -> Bool {
  saved.moves.is_empty() and text.contains("go_on")
}

pub fn moves_on(night: Night, saved: Saved) -> List<Move?> { saved.moves.get(night) else [] }

pub fn record(edit saved: Saved, night: Night, moves: [Move]) {
  saved.moves[night] = moves.map(move => some(move))
}

// A night's performance, as far as the first move that's unreadable or isn't allowed.
pub fn replay(night: Night, saved: Saved) -> Opera {
  var readable = List<Move>()
  for move in moves_on(night, saved) { readable.push(move else break) }
  Opera.replay(night, readable)
}
