import ./cast { Prop }
import ./scheme { Scheme }

test "a married lover is freed by bewitching the spouse" {
  var world = Deed.wed(:zuppo).outcome(:forchetta, World.opening())
  world.holders.fill(some(Singer.forchetta))
  world = Deed.fetch(:honey).outcome(:dolcina, world)

  // Being jilted turns him against her, so she has to win him back.
  expect (shortest_plan(:dolcina, :love(:zuppo), :direct, world) else [])
    == [:bewitch(:forchetta), :kneel(:zuppo), :serenade(:zuppo), :wed(:zuppo)]
}

fn whole_repertoire() -> List<Deed> {
  var deeds: List<Deed> = [:escape, :rally, :crown]
  for prop in Prop.all { deeds.push(:fetch(prop)) }
  for other in Singer.all {
    deeds.extend([:serenade(other), :bewitch(other), :kneel(other), :wed(other), :insult(other)])
    deeds.extend([:duel(other), :poison(other), :denounce(other), :haunt(other)])
    deeds.extend([:rescue(other), :usurp(other)])
    for prop in Prop.all { deeds.push(:steal(prop, other)) }
  }

  deeds
}

// A slow model of the planner, which tries every deed at every step.
pub fn can_win(who: Singer, desire: Desire, world: World, steps: Int) -> Bool {
  if world.has_won(who, desire) { return true }
  steps > 0 and whole_repertoire().any(deed => {
    deed.is_possible(who, world) and can_win(who, desire, deed.outcome(who, world), steps - 1)
  })
}

// A tangled plot, made by deeds that are possible but have no purpose.
fn muddle(whims: [(Singer, u8)]) -> World {
  var world = World.opening()
  for (who, pick) in whims {
    possible = whole_repertoire().filter(deed => deed.is_possible(who, world))
    if not possible.is_empty() {
      world = possible[Int(pick) % possible.size].outcome(who, world)
    }
  }

  world
}

test "the planner misses no plan of up to three steps" (whims: List<(Singer, u8)>, who: Singer) {
  set_time_limit(120s)
  world = muddle(whims)
  for desire in world.role(who).desires {
    fewest = [0, 1, 2, 3].first_where(steps => can_win(who, desire, world, steps)) else continue
    for search in Search.all {
      expect shortest_plan(who, desire, search, world)?.size == fewest
    }
  }
}

test "every plan that's found is a sound scheme" (whims: List<(Singer, u8)>, who: Singer) {
  world = muddle(whims)
  for desire in world.role(who).desires {
    steps = shortest_plan(who, desire, :direct, world) else continue
    deed = steps.first() else continue
    expect Scheme { who, desire, deed, later: steps[1..] }.is_sound(world)
  }
}
