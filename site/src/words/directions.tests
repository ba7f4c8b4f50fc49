import ../rules/opera

test "a deed's direction names the desire that it serves" {
  scene = copy opera.directed(:monday, "exile dolcina").latest()
  expect title(scene) == "Dolcina fetches the cocktail sword"
  expect direction(scene).starts_with("Wanting the throne, Dolcina searches the armory")
}

test "a return says who's run into, and what has washed off" {
  var world = World.opening()
  world.role(:forchetta).condition = :ghost
  expect homecoming(:forchetta, :zuppo, world).ends_with(
    "She walks straight into Zuppo. To everyone's embarrassment, her death has come out in the wash."
  )
}
