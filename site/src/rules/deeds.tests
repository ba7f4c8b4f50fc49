// Does each deed in turn, from the opening of the opera.
pub fn after(deeds: [(Singer, Deed)]) -> World {
  var world = World.opening()
  for (doer, deed) in deeds {
    expect deed.is_possible(doer, world)
    world = deed.outcome(doer, world)
  }

  world
}

test "poison needs the vinegar, and a victim who suspects nothing" {
  expect not Deed.poison(:mestolo).is_possible(:coltello, World.opening())
  world = after([(:coltello, :fetch(:vinegar))])
  victims = Singer.all.filter(other => Deed.poison(other).is_possible(:coltello, world))

  // He loves Dolcina, and Forchetta hates him.
  expect victims == [:zuppo, :mestolo, :meringa]
}

test "a murder leaves a ghost, an avenger and an empty throne" {
  world = after([(:coltello, :fetch(:vinegar)), (:coltello, :poison(:mestolo))])
  expect world.is_here(:mestolo, :ghost) and world.monarch is none
  expect world.role(:mestolo).desires == [:revenge(:coltello)]
  expect world.role(:meringa).desires == [:revenge(:coltello)]
  expect world.holder(:vinegar) is none
  expect not Deed.rally.is_possible(:mestolo, world)
}

test "a ghost frightens its murderer off the throne" {
  world = after([
    (:coltello, :fetch(:vinegar)),
    (:coltello, :poison(:mestolo)),
    (:coltello, :rally),
    (:coltello, :crown),
    (:mestolo, :haunt(:coltello)),
  ])
  expect world.monarch is none and world.has_won(:mestolo, :revenge(:coltello))
}

test "a wedding makes an enemy of a rival, and the honey undoes it" {
  var deeds: List<(Singer, Deed)> = [
    (:mestolo, :serenade(:forchetta)), (:mestolo, :wed(:forchetta)),
  ]
  expect after(deeds).role(:meringa).desires == [:revenge(:forchetta), :love(:mestolo)]
  deeds.extend([(:meringa, :fetch(:honey)), (:meringa, :bewitch(:mestolo))])
  world = after(deeds)
  expect world.spouse(:mestolo) is none and world.beloved(:mestolo) == :meringa
  expect world.wants(:forchetta, :revenge(:meringa))
}

test "a prisoner can sing to the chorus, and gets out only with its help" {
  world = after([(:forchetta, :fetch(:letter)), (:forchetta, :denounce(:coltello))])
  expect not Deed.fetch(:sword).is_possible(:coltello, world)
  expect not Deed.escape.is_possible(:coltello, world)
  expect Deed.rally.is_possible(:coltello, world)
  expect Deed.escape.is_possible(:coltello, Deed.rally.outcome(:coltello, world))
}

test "the king can't be denounced to himself" {
  world = after([(:forchetta, :fetch(:letter))])
  expect not Deed.denounce(:mestolo).is_possible(:forchetta, world)
}
