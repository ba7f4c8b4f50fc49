import ../rules/opera

test "a deed's direction names the desire that it serves" {
  scene = copy opera.directed(:monday, "exile dolcina").latest()
  expect title(scene) == "Dolcina fetches the cocktail sword"
  expect direction(scene).starts_with("Wanting the throne, Dolcina searches the armory")
}

test "a return says who's run into, and what has washed off" {
  var world = World.opening()
  world.role(:forchetta).condition = :ghost
  expect homecoming(:forchetta, :zuppo, world).ends_with(
    "She walks straight into Zuppo. To everyone's embarrassment, her death has come out in the wash."
  )
}

test "a prompt's title names the singer, and the prop but not the passion" {
  whisper = Scene(:prompt(:whisper(:meringa, :revenge(:mestolo))), World.opening())
  expect title(whisper) == "The prompter whispers to Meringa"
  expect direction(whisper).ends_with("learns that she wants revenge on Mestolo.")
  slip = Scene(:prompt(:slip(:forchetta, :vinegar)), World.opening())
  expect title(slip) == "The prompter slips Forchetta the vinegar"
}
