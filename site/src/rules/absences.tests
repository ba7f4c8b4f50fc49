import ./deeds { Deed }

fn without(who: Singer, excuse: Excuse) -> World {
  explain(who, excuse, borrow(who, World.opening()))
}

test "each excuse for the tenor sets the soprano on a different course" {
  expect without(:zuppo, :exile).role(:dolcina).desires == [:throne, :love(:zuppo)]
  expect without(:zuppo, :enchantment).role(:dolcina).desires == [:love(:coltello)]
  expect without(:zuppo, :death).role(:dolcina).desires == [:revenge(:coltello)]
}

test "only an enchanted king keeps his crown" {
  expect Excuse.all.map(excuse => without(:mestolo, excuse).monarch) == [none, some(:mestolo), none]
}

test "each excuse has its own awkward return" {
  desires = Excuse.all.map(excuse => {
    world = without(:zuppo, excuse)
    bring_back(:zuppo, greeter(:zuppo, :meringa, world), world).role(:zuppo).desires[0]
  })

  expect desires == [:throne, :love(:meringa), :revenge(:coltello)]
}

test "nobody wakes up in love with a singer who has been borrowed since" {
  world = borrow(:meringa, without(:zuppo, :enchantment))
  expect greeter(:zuppo, :meringa, world) == :dolcina
}

test "a borrowed singer leaves its props behind" {
  armed = Deed.fetch(:sword).outcome(:coltello, World.opening())
  expect borrow(:coltello, armed).holder(:sword) is none
  expect borrow(:zuppo, armed).holder(:sword) == :coltello
}

test "the dishwasher revives a ghost, who remembers the murder" {
  murdered = Deed.poison(:coltello).outcome(:forchetta, World.opening())
  world = bring_back(:coltello, none, explain(:coltello, :exile, borrow(:coltello, murdered)))
  expect world.is_here(:coltello, :free)
  expect world.role(:coltello).desires == [:throne, :revenge(:forchetta)]
}
