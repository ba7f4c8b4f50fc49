// What has become of everyone when the curtain falls.
import ./cast { Desire, Excuse, Singer }
import ./opera { Opera }
import ./scene { Scene }
import ./world { World }

pub type Fate =
  | missing(Excuse, Besides)
  | ghost
  | jailed
  | crowned
  | married(Singer)
  | avenged(Singer)
  | forestalled(enemy: Singer, doer: Singer)
  | thwarted(Desire)
  | untroubled

// What an absentee is, besides being away. A prison sentence goes unmentioned.
pub type Besides = nothing | ghost | monarch

pub data Ending { key who: Singer, fate: Fate }

// Only an evening that's over has endings. Until then, an absence may be waiting for its excuse.
pub fn endings(opera: Opera) -> List<Ending> {
  require opera.is_over()

  // The finale accounts for every named character exactly once, and says only what's true.
  claim every who: Singer { result.count(ending => ending.who == who) == 1 }
  claim result.map(ending => ending.who) == Singer.all
  claim every ending in result { is_true(ending.fate, ending.who, opera) }

  // Nobody who's free and in the drawer has their crown, or else their marriage, passed over.
  spec world = opera.latest().after
  claim every ending in result {
    if world.is_here(ending.who, :free) {
      if world.monarch == ending.who {
        ending.fate == :crowned
      } else {
        (ending.fate is :married(_)) == (world.spouse(ending.who) is not none)
      }
    }
  }

  // The list shows every ghost and whoever reigns, wherever they are.
  claim every ending in result {
    tells_of_death(ending.fate) == (world.role(ending.who).condition == :ghost)
      and tells_of_reign(ending.fate) == (world.monarch == ending.who)
  }

  // There's always an excuse for an absence, and a doer to name for a revenge.
  claim never panics

  Singer.all.map(who => Ending { who, fate: fate_of(who, opera.latest().after, opera.scenes) })
}

spec fn tells_of_death(fate: Fate) -> Bool { fate is :ghost | :missing(_, :ghost) }

spec fn tells_of_reign(fate: Fate) -> Bool { fate is :crowned | :missing(_, :monarch) }

spec fn is_true(fate: Fate, who: Singer, opera: Opera) -> Bool {
  world = opera.latest().after
  is_free = world.is_here(who, :free)
  match fate {
    :missing(excuse, besides) => world.is_borrowed(who)
      and world.role(who).excuse == excuse
      and (if besides == :ghost { world.role(who).condition == :ghost })
      and (if besides == :monarch { world.monarch == who })
    :ghost => world.is_here(who, :ghost)
    :jailed => world.is_here(who, :jailed)
    :crowned => is_free and world.monarch == who
    :married(spouse) => is_free and world.spouse(who) == spouse
    :avenged(enemy) => is_free
      and world.wants(who, :revenge(enemy))
      and world.has_won(who, :revenge(enemy))
      and was_last_to_fell(who, enemy, opera.scenes)
    :forestalled(enemy, doer) => is_free
      and world.wants(who, :revenge(enemy))
      and world.has_won(who, :revenge(enemy))
      and doer != who
      and was_last_to_fell(doer, enemy, opera.scenes)
    :thwarted(desire) => is_free and world.wants(who, desire) and not world.has_won(who, desire)
    :untroubled => is_free and world.role(who).desires.all(desire => world.has_won(who, desire))
  }
}

// The doer's own deed killed or jailed the victim, and no scene has done so since.
spec fn was_last_to_fell(doer: Singer, victim: Singer, scenes: [Scene]) -> Bool {
  any i in 0..scenes.size {
    scenes[i].event is :deed(scheme)
      and scheme.who == doer
      and falls_in(victim, scenes[i])
      and every later in i + 1..scenes.size { not falls_in(victim, scenes[later]) }
  }
}

spec fn falls_in(victim: Singer, scene: Scene) -> Bool {
  now = scene.after.role(victim).condition
  now != :free and now != scene.before.role(victim).condition
}

// Where several things are true of a character, this is the most dramatic.
fn fate_of(who: Singer, world: World, scenes: [Scene]) -> Fate {
  proved require world.only_ghosts_haunt()
  proved require if world.is_borrowed(who) { world.role(who).excuse is not none }
  proved require every other: Singer {
    world.role(other).condition == :free or any scene in scenes { falls_in(other, scene) }
  }

  claim never panics

  role = world.role(who)
  if world.is_borrowed(who) {
    return :missing(role.excuse else panic("an absence wasn't explained"), besides_of(who, world))
  }

  if role.condition == :ghost { return :ghost }
  if role.condition == :jailed { return :jailed }
  if world.monarch == who { return :crowned }
  if role.spouse is some(spouse) { return :married(spouse) }
  for desire in role.desires {
    if desire is :revenge(enemy) and world.has_won(who, desire) {
      // Those who haunt or marry for revenge have had their endings, so this enemy is dead or
      // jailed.
      doer = last_to_fell(enemy, scenes) else panic("nobody killed or jailed the enemy")
      return if doer == who { :avenged(enemy) } else { :forestalled(enemy, doer) }
    }
  }

  :thwarted(
    role.desires.first_where(desire => not world.has_won(who, desire)) else return :untroubled
  )
}

fn besides_of(absentee: Singer, world: World) -> Besides {
  if world.role(absentee).condition == :ghost { return :ghost }
  if world.monarch == absentee { :monarch } else { :nothing }
}

// The character whose own deed most recently killed or jailed the victim.
fn last_to_fell(victim: Singer, scenes: [Scene]) -> Singer? {
  claim if result is some(doer) { was_last_to_fell(doer, victim, scenes) }
  claim (result is none) == (every scene in scenes { not falls_in(victim, scene) })

  for scene in reverse scenes {
    if scene.event is :deed(scheme) and scheme.deed.fells(victim) { return scheme.who }
  }

  none
}

test "each character gets the most dramatic fate that's true" {
  var world = World.opening()
  world.borrowed[Int(Singer.zuppo)] = true
  world.role(:zuppo).excuse = :exile
  world.role(:coltello).condition = :ghost
  world.role(:mestolo).spouse = :meringa
  world.role(:meringa).spouse = :mestolo
  poisoning =
    Opera.replay(:monday, [:go_on, :explain(:exile), :follow(:forchetta), :follow(:forchetta)])
  expect Singer.all.map(who => fate_of(who, world, poisoning.scenes)) == [
    :missing(:exile, :nothing),
    :thwarted(:love(:zuppo)),
    :crowned,
    :ghost,
    :avenged(:coltello),
    :married(:mestolo),
  ]
}
