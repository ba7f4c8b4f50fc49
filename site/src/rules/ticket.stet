// An opera as a short code that fits in a link: its night, and then the letters for each move.
import ./cast { Prop, Singer }
import ./opera { Move, Opera }
import ./season { Night }

// Links that people have shared depend on these letters. No move's letters begin another's.
table letters(move: Move) -> Text {
  :go_on                                  => "o"
  :explain(:exile)                        => "x"
  :explain(:enchantment)                  => "e"
  :explain(:death)                        => "i"
  :follow(who)                            => "{singer_letter(who)}"
  :prompt(:whisper(who, :love(other)))    => "a{singer_letter(who)}{singer_letter(other)}"
  :prompt(:whisper(who, :revenge(other))) => "v{singer_letter(who)}{singer_letter(other)}"
  :prompt(:whisper(who, :throne))         => "t{singer_letter(who)}"
  :prompt(:slip(who, prop))               => "p{singer_letter(who)}{prop_letter(prop)}"
}

table singer_letter(who: Singer) -> Char {
  :zuppo     => 'z'
  :dolcina   => 'd'
  :mestolo   => 'm'
  :coltello  => 'l'
  :forchetta => 'f'
  :meringa   => 'r'
}

table prop_letter(prop: Prop) -> Char {
  :sword   => 's'
  :vinegar => 'v'
  :honey   => 'h'
  :letter  => 'l'
  :cloak   => 'c'
}

pub fn encode(performance: Opera) -> Text {
  "{performance.night.name}-{performance.moves().map(letters).join("")}"
}

// This is none unless every move can be played.
pub fn decode(code: Str) -> Opera? {
  (day, some(spelled)) = code.cut('-') else return none
  var performance = Opera(try Night.from_name(day))
  var rest = spelled
  while not rest.is_empty() {
    move = try opera.all_moves.first_where(it => rest.starts_with(letters(it)))
    if not performance.play(move) { return none }
    rest = rest[letters(move).size..]
  }

  performance
}
