// An opera as a short code that fits in a link: its night, and then a letter for each move.
import ./opera { Move, Opera }
import ./season { Night }

// Links that people have shared depend on these letters.
table letter(move: Move) -> Char {
  :go_on                 => 'o'
  :explain(:exile)       => 'x'
  :explain(:enchantment) => 'e'
  :explain(:death)       => 'i'
  :follow(:zuppo)        => 'z'
  :follow(:dolcina)      => 'd'
  :follow(:mestolo)      => 'm'
  :follow(:coltello)     => 'l'
  :follow(:forchetta)    => 'f'
  :follow(:meringa)      => 'r'
}

pub fn encode(performance: Opera) -> Text {
  "{performance.night.name}-{performance.moves().map(move => "{letter(move)}").join("")}"
}

// This is none unless every move can be played.
pub fn decode(code: Str) -> Opera? {
  (day, some(letters)) = code.cut('-') else return none
  var performance = Opera(try Night.from_name(day))
  for wanted in letters.chars {
    if not performance.play(try opera.all_moves.first_where(move => letter(move) == wanted)) {
      return none
    }
  }

  performance
}
