// This is in the form that people's browsers already hold, and has every kind of move.
pub const old_save = `{"night":"friday","moves":[["friday",["go_on",{"explain":"exile"},`
  + `{"follow":"mestolo"},{"follow":"mestolo"},"go_on",{"explain":"death"},{"follow":"forchetta"},`
  + `"go_on",{"follow":"dolcina"},{"follow":"dolcina"},"go_on",{"explain":"exile"},`
  + `{"follow":"dolcina"},"go_on",{"follow":"zuppo"},"go_on",{"explain":"enchantment"},`
  + `{"follow":"meringa"},"go_on",{"follow":"dolcina"},{"follow":"meringa"},"go_on"]],`
  + `["wednesday",["go_on",{"explain":"enchantment"},{"follow":"coltello"}]]]}`

// For any test: the text of a save, given the JSON of each night's moves, which may be damaged.
pub fn save_of(on_stage: Night, nights: [(Night, List<Text>)]) -> Text {
  entries = nights.map(((night, moves)) => "[{json.encode(night)},[{moves.join(",")}]]")
  `{"night":` + json.encode(on_stage) + `,"moves":[` + entries.join(",") + "]}"
}

// For any test: the JSON of each of these moves.
pub fn written(moves: [Move]) -> List<Text> { moves.map(json.encode<Move>) }

test "whatever is put among one night's moves, every move is read, and the gap is saved again" (
  damaged: Night,
  before: List<Move>,
  junk: json.Sample,
  after: List<Move>,
  other_moves: List<Move>,
) {
  misprint = junk.tree().json()
  other = Night.all[(Int(damaged) + 1) % Night.all.size]
  text = save_of(other, [
    (damaged, written(before) + [misprint] + written(after)),
    (other, written(other_moves)),
  ])
  var expected = Saved { night: other }
  record(edit expected, damaged, before + after)
  expected.moves[damaged].insert(before.size, json.try_decode<Move>(misprint))
  record(edit expected, other, other_moves)
  expect from_text(text) == expected
  expect from_text(json.encode(expected)) == expected
}

test "an unreadable move is saved again as null" {
  saved = from_text(save_of(:monday, [(:friday, [`"go_on"`, "null", "42"])]))
    else panic("it's unreadable")
  expect json.encode(saved) == `{"night":"monday","moves":[["friday",["go_on",null,null]]]}`
}
