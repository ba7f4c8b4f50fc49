// What happens to the story when a singer is borrowed, explained away, and returned.
import ./cast { Desire, Excuse, Singer }
import ./world { World }

pub fn borrow(who: Singer, before: World) -> World {
  claim if before.makes_sense() { result.makes_sense() }
  claim every other: Singer {
    result.is_borrowed(other) == (other == who or before.is_borrowed(other))
  }

  var world = before
  world.drop_props(who)
  world.borrowed[Int(who)] = true
  world
}

fn living_neighbors(who: Singer, world: World) -> List<Singer> {
  who.neighbors().filter(other => world.is_here_alive(other))
}

// The character who takes this one's absence hardest.
pub fn dearest(who: Singer, world: World) -> Singer? {
  claim if result is some(other) { other != who and world.is_here_alive(other) }
  claim if result is none {
    every other: Singer { other == who or not world.is_here_alive(other) }
  }

  living_neighbors(who, world).min_by(other => {
    (
      not world.wants(other, :love(who)),
      world.spouse(who) != other,
      world.wants(other, :revenge(who)),
    )
  })
}

// The character who has most to gain from it: an enemy, a rival in love, or the monarch.
pub fn rival(who: Singer, world: World) -> Singer? {
  beloved = world.beloved(who)
  friend = dearest(who, world)
  suspects = living_neighbors(who, world).filter(other => friend != other and beloved != other)
  suspects.min_by(other => {
    is_suitor =
      beloved is some(prize) and (world.wants(other, :love(prize)) or world.spouse(prize) == other)
    (not world.wants(other, :revenge(who)), not is_suitor, world.monarch != other)
  })
}

pub data Passion { who: Singer, desire: Desire }

// Each excuse gives the absentee's dearest a different passion: the throne, love or revenge.
pub fn reaction(who: Singer, excuse: Excuse, world: World) -> Passion? {
  spec has_cast =
    dearest(who, world) is not none and (excuse == :exile or rival(who, world) is not none)
  claim (result is not none) == has_cast
  claim if result is some(passion) {
    dearest(who, world) == passion.who and suits(passion.desire, excuse, rival(who, world))
  }

  claim if result is some(passion) { passion.desire.object() != passion.who }

  desire: Desire = match excuse {
    :exile => :throne
    :enchantment => :love(try rival(who, world))
    :death => :revenge(try rival(who, world))
  }

  Passion { who: try dearest(who, world), desire }
}

spec fn suits(desire: Desire, excuse: Excuse, other: Singer?) -> Bool {
  match desire {
    :throne => excuse == :exile
    :love(beloved) => excuse == :enchantment and other == beloved
    :revenge(enemy) => excuse == :death and other == enemy
  }
}

pub fn explain(who: Singer, excuse: Excuse, before: World) -> World {
  claim if reaction(who, excuse, before) is some(passion) {
    result.wants(passion.who, passion.desire)
  }

  claim if before.makes_sense() {
    (result.monarch == who) == (before.monarch == who and excuse == :enchantment)
  }

  claim if before.makes_sense() { result.makes_sense() }
  claim result.borrowed == before.borrowed

  var world = before
  world.role(who).excuse = excuse
  match excuse {
    :exile => world.dethrone(who)
    :enchantment => {}
    :death => world.mourn(who)
  }

  if reaction(who, excuse, before) is some(passion) { world.kindle(passion.who, passion.desire) }
  world
}

// The character that a returning singer runs into. `last_schemer` had the latest scene.
pub fn greeter(who: Singer, last_schemer: Singer?, world: World) -> Singer? {
  claim if result is some(other) { other != who and world.is_here_alive(other) }

  expected = match world.role(who).excuse {
    some(:enchantment) => last_schemer
    some(:death) => rival(who, world)
    some(:exile) | none => world.monarch
  }

  living_neighbors(who, world).min_by(other => expected != other)
}

// Everything comes out in the wash, including prison sentences and death.
pub fn bring_back(who: Singer, met: Singer?, before: World) -> World {
  claim result.is_here(who, :free)
  claim every desire: Desire {
    if before.role(who).excuse is some(excuse) and suits(desire, excuse, met) {
      result.wants(who, desire)
    }
  }

  claim if before.makes_sense() and met != who { result.makes_sense() }
  claim every other: Singer {
    result.is_borrowed(other) == (other != who and before.is_borrowed(other))
  }

  var world = before
  world.borrowed[Int(who)] = false
  edit role = world.role(who)
  role.condition = :free
  role.haunting = none
  role.excuse = none
  match (before.role(who).excuse, met) {
    (some(:exile), _) => world.kindle(who, :throne)
    (some(:enchantment), some(other)) => world.kindle(who, :love(other))
    (some(:death), some(other)) => world.kindle(who, :revenge(other))
    else => {}
  }

  world
}
