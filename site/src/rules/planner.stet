// Which desire a character pursues, and by what scheme. The search only proposes a plan, and
// `Scheme.is_sound` decides.
import ./cast { Singer }
import ./scheme { Scheme, is_open, is_within }
import ./search { Search, max_steps, shortest_plan, sure_steps }
import ./world { World }

// A scheme for each character who has one, in the order of the cast.
pub fn schemes(world: World) -> List<Scheme> {
  claim every who: Singer {
    if scheme_for(who, world) is some(scheme) { result.has(scheme) }
  }

  claim every scheme in result { scheme_for(scheme.who, world) == scheme }
  claim never panics
  claim terminates

  Singer.all.filter_map(who => scheme_for(who, world))
}

// A character pursues the newest desire that it can see a way to win.
pub fn scheme_for(who: Singer, world: World) -> Scheme? {
  claim if result is some(scheme) { scheme.who == who and scheme.is_sound(world) }

  // Whoever is one deed from a desire is never idle, and never pursues an older one.
  claim every age, desire in world.role(who).desires {
    if is_open(desire, who, world) and is_within(1, desire, who, world) {
      result is some(scheme) and world.role(who).desires[..age + 1].has(scheme.desire)
    }
  }

  // Nor do they take a longer way to it.
  claim if result is some(scheme)
      and world.makes_sense()
      and is_within(1, scheme.desire, who, world) {
    scheme.later.is_empty()
  }

  // Nobody is idle who could win a desire in five steps.
  claim every desire in world.role(who).desires {
    if is_open(desire, who, world) and is_within(max_steps, desire, who, world) {
      result is not none
    }
  }

  claim never panics
  claim terminates

  if world.is_borrowed(who) { return none }

  // The direct search has the first word, since old links depend on the schemes that it finds.
  first_scheme(who, :direct, world) else try first_scheme(who, :exhaustive, world)
}

// The scheme for the newest desire that this search finds a plan for.
fn first_scheme(who: Singer, search: Search, world: World) -> Scheme? {
  // It passes over no desire that the search is sure to find a plan for.
  claim every age, desire in world.role(who).desires {
    if is_open(desire, who, world)
        and is_within(sure_steps(who, desire, search, world), desire, who, world) {
      result is some(scheme) and world.role(who).desires[..age + 1].has(scheme.desire)
    }
  }

  // Nor does it miss a shorter way that the search is sure to find.
  claim if result is some(scheme) {
    shorter = min(scheme.later.size, sure_steps(who, scheme.desire, search, world))
    scheme.later.size < max_steps and not is_within(shorter, scheme.desire, who, world)
  }

  for desire in world.role(who).desires {
    steps = shortest_plan(who, desire, search, world) else continue
    deed = steps.first() else continue
    scheme = Scheme { who, desire, deed, later: steps[1..] }
    if scheme.is_sound(world) { return scheme }
  }

  none
}
