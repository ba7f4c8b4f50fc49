import ./opera

pub table winning_choices(night: Night) -> Str {
  :monday    => "exile coltello meringa exile meringa forchetta forchetta enchantment meringa meringa enchantment dolcina dolcina dolcina"
  :tuesday   => "enchantment mestolo mestolo exile dolcina zuppo zuppo enchantment zuppo forchetta death forchetta coltello zuppo"
  :wednesday => "enchantment forchetta forchetta exile meringa meringa mestolo exile coltello zuppo exile zuppo zuppo dolcina"
  :thursday  => "exile meringa meringa enchantment meringa forchetta mestolo enchantment mestolo zuppo exile zuppo coltello coltello"
  :friday    => "exile dolcina coltello death forchetta forchetta mestolo death mestolo mestolo exile meringa meringa meringa"
  :saturday  => "death mestolo mestolo exile meringa zuppo zuppo death meringa dolcina enchantment coltello coltello mestolo"
  :sunday    => "death mestolo mestolo exile coltello coltello coltello enchantment coltello dolcina death forchetta mestolo dolcina"
}

test "every night's three wishes can be granted together" {
  night = each(Night.all)
  evening = opera.directed(night, winning_choices(night))
  expect evening.is_over()
  expect stars(night, evening.latest().after) == 3
}

test "a star is given only for a wish that's granted" {
  expect Night.all.map(night => stars(night, World.opening())) == [1, 1, 0, 1, 1, 0, 0]
}

test "a ghost spoils a wish for no ghosts, and is dead only while the critic can see it" {
  var world = World.opening()
  world.role(:coltello).condition = :ghost
  expect Wish.dead(:coltello).is_granted(world) and not Wish.no_ghosts.is_granted(world)
  world.borrowed[Int(Singer.coltello)] = true
  expect not Wish.dead(:coltello).is_granted(world) and Wish.no_ghosts.is_granted(world)
}
