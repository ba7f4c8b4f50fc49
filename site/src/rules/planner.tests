import ./cast { Prop }
import ./deeds { Deed }
import ./opera
import ./season { Night }
import ./ticket { world_after }

fn plan_of(who: Singer, world: World) -> List<Deed> {
  scheme_for(who, world).map(scheme => scheme.steps()) else []
}

test "everyone opens the evening with a plan" {
  world = World.opening()
  expect plan_of(:zuppo, world) == [:wed(:dolcina)]
  expect plan_of(:mestolo, world) == [:serenade(:forchetta), :wed(:forchetta)]
  expect plan_of(:coltello, world) == [:fetch(:sword), :rally, :usurp(:mestolo)]
  expect plan_of(:forchetta, world) == [:fetch(:vinegar), :poison(:coltello)]
  expect plan_of(:meringa, world) == [:fetch(:honey), :bewitch(:mestolo), :wed(:mestolo)]
}

test "a prop that someone else holds is stolen, if there's no shorter way" {
  var world = World.opening()
  for prop in [Prop.honey, :vinegar] { world = Deed.fetch(prop).outcome(:zuppo, world) }
  expect plan_of(:meringa, world)
    == [:fetch(:cloak), :steal(:honey, :zuppo), :bewitch(:mestolo), :wed(:mestolo)]
}

test "a prop that can't be stolen is had by jailing its owner" {
  var world = World.opening()
  for prop in [Prop.honey, :cloak, :vinegar] { world = Deed.fetch(prop).outcome(:zuppo, world) }
  expect plan_of(:meringa, world)[..3] == [:fetch(:letter), :denounce(:zuppo), :fetch(:honey)]
}

test "an admirer is insulted, so that the honey can work" {
  var world = Deed.wed(:dolcina).outcome(:zuppo, World.opening())
  world.kindle(:dolcina, :love(:forchetta))
  world.holders.fill(some(Singer.mestolo))
  world = Deed.fetch(:honey).outcome(:forchetta, world)
  expect plan_of(:forchetta, world) == [:insult(:dolcina), :bewitch(:dolcina), :wed(:dolcina)]
}

test "a character falls back on an older desire while the newest is out of reach" {
  var world = World.opening()
  world.borrowed[Int(Singer.mestolo)] = true
  expect scheme_for(:coltello, world)?.desire == :love(:dolcina)
  expect scheme_for(:meringa, world) is none
}

// The muddles of search.tests have nobody in the dishwasher, and these evenings do.
test "in real evenings, a character takes a shortest way to the newest desire that's within reach" {
  set_time_limit(120s)
  for scene in opera.random_opera(each(Night.all), each(0..3)).scenes {
    if scene.event is not :deed(_) | :intermezzo { continue }
    for who in Singer.all {
      offer = scheme_for(who, scene.before)
      for desire in scene.before.unmet_desires(who) {
        if offer is some(scheme) and scheme.desire == desire {
          expect scheme.steps().size <= 5
          expect not search.can_win(who, desire, scene.before, min(scheme.later.size, 3))
          break
        }

        expect not search.can_win(who, desire, scene.before, 3)
      }
    }
  }
}

test "a character looks five steps ahead" {
  var world = World.opening()
  for prop in [Prop.honey, :cloak, :vinegar] { world = Deed.fetch(prop).outcome(:zuppo, world) }
  expect plan_of(:meringa, world).size == 5
}

// Old links depend on this. README.md has it under Limits.
test "whoever has a direct scheme keeps it, though a roundabout one would win a newer desire" {
  world = world_after("monday-oxlloxlozdoxzozoe")
  coup = Scheme {
    who: :zuppo,
    desire: :love(:dolcina),
    deed: :usurp(:dolcina),
    later: [:bewitch(:dolcina), :wed(:dolcina)],
  }

  expect coup.is_sound(world)
  expect shortest_plan(:zuppo, :love(:dolcina), :direct, world) is none
  expect scheme_for(:zuppo, world)
    == Scheme { who: :zuppo, desire: :throne, deed: :usurp(:dolcina), later: [] }
}

test "a suitor with nothing else to do overthrows a married admirer, so that the honey can work" {
  world = world_after("friday-oeldoxdoddoedozoe")
  expect scheme_for(:zuppo, world)?.desire == :love(:dolcina)
  plan = plan_of(:zuppo, world)
  expect plan.size == 5 and plan[2..] == [:usurp(:dolcina), :bewitch(:dolcina), :wed(:dolcina)]
}

test "a pretender with nothing else to do jails the heir, so that a murder empties the throne" {
  plan = plan_of(:dolcina, world_after("sunday-oidroxmomloeplcloloxlor"))
  expect plan is [_, _, :denounce(_), :poison(:mestolo), :crown]
}
