// Does each deed in turn, from the opening of the opera.
fn after_deeds(deeds: [(Singer, Deed)]) -> World {
  var world = World.opening()
  for (doer, deed) in deeds {
    expect deed.is_possible(doer, world)
    world = deed.outcome(doer, world)
  }

  world
}

test "poison needs the vinegar, and a victim who suspects nothing" {
  expect not Deed.poison(:mestolo).is_possible(:coltello, World.opening())
  world = after_deeds([(:coltello, :fetch(:vinegar))])
  victims = Singer.all.filter(other => Deed.poison(other).is_possible(:coltello, world))

  // He loves Dolcina, and Forchetta hates him.
  expect victims == [:zuppo, :mestolo, :meringa]
}

test "a murder leaves a ghost, an avenger and an empty throne" {
  world = after_deeds([(:coltello, :fetch(:vinegar)), (:coltello, :poison(:mestolo))])
  expect world.is_here(:mestolo, :ghost) and world.monarch is none
  expect world.role(:mestolo).desires == [:revenge(:coltello)]
  expect world.role(:meringa).desires == [:revenge(:coltello)]
  expect world.holder(:vinegar) is none
  expect not Deed.rally.is_possible(:mestolo, world)
}

test "a ghost frightens its murderer off the throne" {
  world = after_deeds([
    (:coltello, :fetch(:vinegar)),
    (:coltello, :poison(:mestolo)),
    (:coltello, :rally),
    (:coltello, :crown),
    (:mestolo, :haunt(:coltello)),
  ])
  expect world.monarch is none and world.has_won(:mestolo, :revenge(:coltello))
}

test "a wedding makes an enemy of a rival, and the honey undoes it" {
  var deeds: List<(Singer, Deed)> = [
    (:mestolo, :serenade(:forchetta)), (:mestolo, :wed(:forchetta)),
  ]
  expect after_deeds(deeds).role(:meringa).desires == [:revenge(:forchetta), :love(:mestolo)]
  deeds.extend([(:meringa, :fetch(:honey)), (:meringa, :bewitch(:mestolo))])
  world = after_deeds(deeds)
  expect world.spouse(:mestolo) is none and world.beloved(:mestolo) == :meringa
  expect world.wants(:forchetta, :revenge(:meringa))
}

test "a prisoner can sing to the chorus, and gets out only with its help" {
  world = after_deeds([(:forchetta, :fetch(:letter)), (:forchetta, :denounce(:coltello))])
  expect not Deed.fetch(:sword).is_possible(:coltello, world)
  expect not Deed.escape.is_possible(:coltello, world)
  expect Deed.rally.is_possible(:coltello, world)
  expect Deed.escape.is_possible(:coltello, Deed.rally.outcome(:coltello, world))
}

test "the king can't be denounced to himself" {
  world = after_deeds([(:forchetta, :fetch(:letter))])
  expect not Deed.denounce(:mestolo).is_possible(:forchetta, world)
}

// The tests below compare whole worlds, so they also fail if a deed changes something else.

test "a theft moves the prop, and uses up the napkin" {
  var expected = World.opening()
  expected.holders[Int(Prop.honey)] = :meringa
  expect after_deeds([
    (:zuppo, :fetch(:honey)), (:meringa, :fetch(:cloak)), (:meringa, :steal(:honey, :zuppo)),
  ]) == expected
}

test "an insult makes a grudge, and kneeling takes away only that" {
  var insulted = World.opening()
  insulted.role(:coltello).desires = [:revenge(:zuppo), :throne, :love(:dolcina)]
  expect after_deeds([(:zuppo, :insult(:coltello))]) == insulted
  expect after_deeds([(:zuppo, :insult(:coltello)), (:zuppo, :kneel(:coltello))]) == World.opening()
}

test "an insult turns an admirer's love to hate" {
  var expected = World.opening()
  expected.role(:meringa).desires = [:revenge(:mestolo)]
  expect after_deeds([(:mestolo, :insult(:meringa))]) == expected
}

test "a duel leaves a ghost with empty hands, and turns each admirer against the victor" {
  var expected = World.opening()
  expected.role(:dolcina).condition = :ghost
  expected.role(:dolcina).desires = [:revenge(:forchetta)]
  expected.role(:zuppo).desires = [:revenge(:forchetta)]
  expected.role(:coltello).desires = [:revenge(:forchetta), :throne]
  expect after_deeds([
    (:dolcina, :fetch(:honey)),
    (:dolcina, :rally),
    (:forchetta, :insult(:dolcina)),
    (:forchetta, :fetch(:sword)),
    (:forchetta, :duel(:dolcina)),
  ]) == expected
}

test "a prisoner loses their props, and keeps the grudge after a rescue or an escape" {
  jailing: List<(Singer, Deed)> = [
    (:coltello, :fetch(:sword)), (:forchetta, :fetch(:letter)), (:forchetta, :denounce(:coltello)),
  ]
  var expected = World.opening()
  expected.role(:coltello).condition = :jailed
  expected.role(:coltello).desires = [:revenge(:forchetta), :throne, :love(:dolcina)]
  expect after_deeds(jailing) == expected
  expected.role(:coltello).condition = :free
  expect after_deeds(jailing + [(:zuppo, :fetch(:cloak)), (:zuppo, :rescue(:coltello))]) == expected
  expected.favorite = :coltello
  expect after_deeds(jailing + [(:coltello, :rally), (:coltello, :escape)]) == expected
}

test "a coup takes the throne from both the king and his consort, and leaves him free to hate" {
  wedding: List<(Singer, Deed)> = [(:mestolo, :wed(:meringa))]
  var expected = after_deeds(wedding)
  expected.monarch = :coltello
  expected.favorite = :coltello
  expected.role(:mestolo).desires = [:revenge(:coltello), :love(:forchetta), :throne]
  expect after_deeds(
    wedding + [(:coltello, :fetch(:sword)), (:coltello, :rally), (:coltello, :usurp(:mestolo))]
  ) == expected
  expect Singer.all.filter(who => expected.has_won(who, :throne)) == [:coltello]
}

test "the honey doesn't end a marriage to the one who uses it" {
  wedding: List<(Singer, Deed)> = [(:mestolo, :wed(:meringa))]
  var expected = after_deeds(wedding)
  expected.role(:mestolo).desires = [:love(:meringa), :throne]
  expect after_deeds(wedding + [(:meringa, :fetch(:honey)), (:meringa, :bewitch(:mestolo))])
    == expected
}

// An exhaustive search is rarely needed, so the pinned links might not notice a new order.
test "the list of every deed keeps the order that old links depend on" {
  untargeted: List<Deed> = [
    :escape, :rally, :crown, :fetch(:sword), :fetch(:vinegar), :fetch(:honey), :fetch(:letter),
    :fetch(:cloak),
  ]
  expect all_deeds() == untargeted + Singer.all.flat_map(deeds_done_to)
  expect deeds_done_to(:zuppo) == [
    :serenade(:zuppo), :bewitch(:zuppo), :kneel(:zuppo), :wed(:zuppo), :insult(:zuppo),
    :duel(:zuppo), :poison(:zuppo), :denounce(:zuppo), :haunt(:zuppo), :rescue(:zuppo),
    :usurp(:zuppo), :steal(:sword, :zuppo), :steal(:vinegar, :zuppo), :steal(:honey, :zuppo),
    :steal(:letter, :zuppo), :steal(:cloak, :zuppo),
  ]
}
