import ./world { World }

// For any test: the evening that a link's code describes.
pub fn opera_of(code: Str) -> Opera { decode(code) else panic("the code can't be played") }

// For any test: how things stand after the last of a code's moves.
pub fn world_after(code: Str) -> World { copy opera_of(code).latest().after }

test "a code gives back the opera that it was made from" (night: Night, seed: Int) {
  set_time_limit(120s)
  performance = opera.random_opera(night, seed)
  expect decode(encode(performance)) == performance
}

test "a code that's damaged, or that breaks a rule, is refused" {
  expect decode("monday-oxd") is not none
  expect decode(each("", "monday", "someday-o", "monday-o?", "monday-oxz", "monday-oo")) is none
}

test "no move's letters begin another's" {
  for move in opera.all_moves {
    expect opera.all_moves.filter(other => letters(other).starts_with(letters(move))) == [move]
  }
}

// Links that people have shared depend on these.
test "each kind of prompt keeps its letters" {
  moves: List<Move> = [
    :prompt(:whisper(:forchetta, :love(:meringa))),
    :prompt(:whisper(:meringa, :revenge(:mestolo))),
    :prompt(:whisper(:zuppo, :throne)),
  ]
  expect moves.map(letters) == ["afr", "vrm", "tz"]
  expect Prop.all.map(prop => letters(:prompt(:slip(:dolcina, prop))))
    == ["pds", "pdv", "pdh", "pdl", "pdc"]
}

test "a code with a prompt that's cut off, or that isn't allowed, is refused" {
  expect decode(each("monday-oxpfvf", "monday-oxprh", "monday-oxtr")) is not none
  expect decode(each("monday-oxpfvfprh", "monday-oxtz", "monday-tr", "monday-otr")) is none
  expect decode(each("monday-oxp", "monday-oxpf", "monday-oxpfz", "monday-oxarr")) is none
}
