test "a new passion comes first, and pushes out the one of its kind" {
  var world = World.opening()
  world.kindle(:coltello, :love(:meringa))
  expect world.role(:coltello).desires == [:love(:meringa), :throne]
}

test "nobody loves and hates the same character" {
  var world = World.opening()
  world.kindle(:forchetta, :love(:coltello))
  expect world.role(:forchetta).desires == [:love(:coltello)]
  world.kindle(:forchetta, :revenge(:coltello))
  expect world.role(:forchetta).desires == [:revenge(:coltello)]
}

test "an empty throne isn't won by being unmarried" {
  var world = World.opening()
  world.dethrone(:mestolo)
  expect Singer.all.all(who => not world.has_won(who, :throne))
}

test "a widow inherits the crown, and nobody goes on loving the dead" {
  var world = World.opening()
  world.role(:mestolo).spouse = :forchetta
  world.role(:forchetta).spouse = :mestolo
  expect world.has_won(:forchetta, :throne)
  expect world.has_won(:forchetta, :revenge(:meringa))
  world.mourn(:mestolo)
  expect world.monarch == :forchetta
  expect world.spouse(:forchetta) is none and world.beloved(:meringa) is none
}

test "a spouse who's in jail or in the dishwasher doesn't inherit the crown" {
  var world = World.opening()
  world.role(:mestolo).spouse = :forchetta
  world.role(:forchetta).spouse = :mestolo
  if each(true, false) {
    world.role(:forchetta).condition = :jailed
  } else {
    world.borrowed[Int(Singer.forchetta)] = true
  }

  world.dethrone(:mestolo)
  expect world.monarch is none
}

test "a ghost takes up no new passion" {
  var world = World.opening()
  world.role(:forchetta).condition = :ghost
  world.kindle(:forchetta, :throne)
  expect world.role(:forchetta).desires == [:revenge(:coltello)]
}
