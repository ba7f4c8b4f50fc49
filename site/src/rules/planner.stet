// How a character works out what to do next. The search only proposes: `Scheme.is_sound` decides.
import ./cast { Desire, Prop, Singer }
import ./consequences
import ./deeds { Deed, Need, has_its_consequences }
import ./reach
import ./rulebook
import ./scheme { Scheme, arrives, is_within, one_more_step, would_win }
import ./world { World }

// Nobody in an opera thinks further ahead than this.
pub const max_steps = 5

// A scheme for each character who has one, in the order of the cast.
pub fn schemes(world: World) -> List<Scheme> {
  claim every who: Singer {
    if scheme_for(who, world) is some(scheme) { result.has(scheme) }
  }

  claim every scheme in result { scheme_for(scheme.who, world) == scheme }
  claim never panics
  claim terminates

  Singer.all.filter_map(who => scheme_for(who, world))
}

// A character pursues the newest desire that it can see a way to win.
pub fn scheme_for(who: Singer, world: World) -> Scheme? {
  claim if result is some(scheme) { scheme.who == who and scheme.is_sound(world) }

  // Whoever is one deed from a desire is never idle, and never pursues an older one.
  claim every age, desire in world.role(who).desires {
    if world.makes_sense() and is_one_deed_away(desire, who, world) {
      result is some(scheme) and world.role(who).desires[..age + 1].has(scheme.desire)
    }
  }

  // Nor do they take a longer way to it.
  claim if result is some(scheme)
      and world.makes_sense()
      and is_one_deed_away(scheme.desire, who, world) {
    scheme.later.is_empty()
  }

  // Nobody is idle who could win a desire in five steps.
  claim every desire in world.role(who).desires {
    if is_open(desire, who, world) and is_within(max_steps, desire, who, world) {
      result is not none
    }
  }

  claim never panics
  claim terminates

  if world.is_borrowed(who) { return none }
  first_scheme(who, :direct, world) else try first_scheme(who, :exhaustive, world)
}

// A direct search tries only the deeds that bear on a desire, so it can miss a roundabout plan. It
// has the first word all the same, since old links depend on the schemes that it finds.
type Search = direct | exhaustive

fn first_scheme(who: Singer, search: Search, world: World) -> Scheme? {
  // An exhaustive search takes a shortest way to the newest desire that five steps would win.
  claim every age, desire in world.role(who).desires {
    if search == :exhaustive
        and is_open(desire, who, world)
        and is_within(max_steps, desire, who, world) {
      result is some(scheme) and world.role(who).desires[..age + 1].has(scheme.desire)
    }
  }

  claim if search == :exhaustive and world.makes_sense() and result is some(scheme) {
    scheme.later.size < max_steps and not is_within(scheme.later.size, scheme.desire, who, world)
  }

  for desire in world.role(who).desires {
    steps = shortest_plan(who, desire, search, world) else continue
    deed = steps.first() else continue
    scheme = Scheme { who, desire, deed, later: steps[1..] }
    if scheme.is_sound(world) { return scheme }
  }

  none
}

spec fn is_one_deed_away(desire: Desire, who: Singer, world: World) -> Bool {
  not rulebook.is_won(desire, who, world) and any deed: Deed { wins(deed, desire, who, world) }
}

// `outcome` returns unless memory runs out.
spec fn wins(deed: Deed, desire: Desire, who: Singer, world: World) -> Bool {
  rulebook.allows(deed, who, world)
    and deed.outcome(who, world) returns _
    and rulebook.is_won(desire, who, deed.outcome(who, world))
}

// This is a breadth-first search. It keeps the first plan that leads to each state of affairs.
fn shortest_plan(who: Singer, desire: Desire, search: Search, start: World) -> List<Deed>? {
  spec is_near = is_open(desire, who, start) and is_one_deed_away(desire, who, start)
  spec is_exhaustive = search == :exhaustive and start.makes_sense()
  claim if is_near and search == :direct {
    result is some([deed]) and wins(deed, desire, who, start)
  }

  claim if result is some(plan) {
    plan.size <= max_steps and would_win(desire, who, plan, start)
  }

  claim every enough in 0..=max_steps {
    if is_exhaustive and is_within(enough, desire, who, start) {
      result is some(plan) and plan.size <= enough
    }
  }

  if start.has_won(who, desire) { return List<Deed>() }
  var plans = Map<World, List<Deed>>()
  plans[start] = []
  for length in 1..=max_steps {
    invariant if is_near and search == :direct {
      length == 1 and plans.has(start) and every world, _ in plans { world == start }
    }

    invariant every world, steps in plans { is_draft(steps, length - 1, desire, who, start, world) }

    // If any plan would win, then one of those that are kept can still be finished as soon.
    invariant every enough in 0..=max_steps {
      if is_exhaustive and is_within(enough, desire, who, start) {
        enough >= length
          and any world, _ in plans { is_within(enough - length + 1, desire, who, world) }
      }
    }

    var longer = Map<World, List<Deed>>()
    for world, steps in plans {
      invariant if is_near and search == :direct { _rest.has(start) }
      invariant every next, more in longer { is_draft(more, length, desire, who, start, next) }

      // If a plan that's been extended could win in time, so can one of the longer ones.
      invariant every done, _ in plans {
        if is_exhaustive and not _rest.has(done) {
          every left in 0..=max_steps - length {
            if is_within(left + 1, desire, who, done) {
              any next, _ in longer { is_within(left, desire, who, next) }
            }
          }
        }
      }

      spec earlier = longer
      deeds = deeds_to_try(who, desire, search, world)
      for at, deed in deeds {
        invariant every tried in deeds[..at] { not wins(tried, desire, who, world) }
        invariant every next, more in longer { is_draft(more, length, desire, who, start, next) }
        invariant every next, _ in earlier { longer.has(next) }
        invariant every tried in deeds[..at] {
          every left in 0..=max_steps - length {
            if is_exhaustive and is_within(left, desire, who, tried.outcome(who, world)) {
              longer.has(tried.outcome(who, world))
            }
          }
        }

        next = deed.outcome(who, world)
        proof one_more_step(steps, deed, desire, who, start, world)
        if next.has_won(who, desire) { return steps + [deed] }

        // A plan is dropped only if it couldn't win in the steps that are left.
        prove every left in 0..=max_steps - length {
          if is_exhaustive and is_within(left, desire, who, next) {
            reach.fewest_steps(who, desire, next) is some(fewest) and fewest <= left
          }
        } by {
          reach.is_never_too_many(who, desire, next, left)
        }

        to_go = reach.fewest_steps(who, desire, next) else continue
        if length + to_go <= max_steps and not longer.has(next) { longer[next] = steps + [deed] }
      }

      prove every tried: Deed {
        every left in 0..=max_steps - length {
          if is_exhaustive
              and rulebook.allows(tried, who, world)
              and is_within(left, desire, who, tried.outcome(who, world)) {
            longer.has(tried.outcome(who, world))
          }
        }
      }

      prove every left in 0..=max_steps - length {
        if is_exhaustive and is_within(left + 1, desire, who, world) {
          any next, _ in longer { is_within(left, desire, who, next) }
        }
      }
    }

    plans = longer
  }

  none
}

// These steps lead from the start to this world, where the desire is still to be won.
spec fn is_draft(
  steps: [Deed],
  length: Int,
  desire: Desire,
  who: Singer,
  start: World,
  world: World,
) -> Bool {
  steps.size == length
    and not rulebook.is_won(desire, who, world)
    and (if start.makes_sense() { world.makes_sense() })
    and arrives(steps, who, start, world)
}

fn deeds_to_try(who: Singer, desire: Desire, search: Search, world: World) -> List<Deed> {
  claim every deed in result { rulebook.allows(deed, who, world) }
  claim every deed: Deed {
    if search == :exhaustive and rulebook.allows(deed, who, world) { result.has(deed) }
  }

  match search {
    :direct => useful_deeds(who, desire, world)
    :exhaustive => all_deeds().filter(deed => deed.is_possible(who, world))
  }
}

// Works back from the deeds that could win a desire, through whatever each of them lacks, to those
// that can be done now.
fn useful_deeds(who: Singer, desire: Desire, world: World) -> List<Deed> {
  claim every deed in result { rulebook.allows(deed, who, world) }
  claim every deed: Deed {
    if is_open(desire, who, world) and wins(deed, desire, who, world) { result.has(deed) }
  }

  var wanted = winning_deeds(who, desire, world)
  prove every deed: Deed {
    if is_open(desire, who, world) and wins(deed, desire, who, world) { wanted.has(deed) }
  } by {
    no_other_deed_wins(deed, desire, who, world)
  }

  var at = 0
  while at < wanted.size {
    decreases (left_out(wanted), wanted.size - at)

    lacking = wanted[at].needs(who).filter(need => not need.is_met(world))
    spec earlier = wanted
    for remedy in lacking.flat_map(need => remedies(need, who, world)) {
      invariant wanted == earlier or left_out(wanted) < left_out(earlier)

      proof adding_leaves_fewer_out(wanted, remedy)
      if not wanted.has(remedy) { wanted.push(remedy) }
    }

    at += 1
  }

  wanted.filter(deed => deed.is_possible(who, world))
}

fn all_deeds() -> List<Deed> {
  claim every deed: Deed { result.has(deed) }

  [Deed.escape, Deed.rally, Deed.crown]
    + Prop.all.map(prop => Deed.fetch(prop))
    + Singer.all.flat_map(deeds_done_to)
}

fn deeds_done_to(other: Singer) -> List<Deed> {
  [Deed.serenade(other), :bewitch(other), :kneel(other), :wed(other), :insult(other), :duel(other)]
    + [Deed.poison(other), :denounce(other), :haunt(other), :rescue(other), :usurp(other)]
    + Prop.all.map(prop => Deed.steal(prop, other))
}

// Working back ends because there are only so many deeds to add.
spec fn left_out(deeds: [Deed]) -> Int { all_deeds().count(deed => not deeds.has(deed)) }

proof fn adding_leaves_fewer_out(deeds: [Deed], added: Deed) {
  claim deeds.has(added) or left_out(deeds + [added]) < left_out(deeds)
}

fn winning_deeds(who: Singer, desire: Desire, world: World) -> List<Deed> {
  match desire {
    :love(beloved) => [:wed(beloved)]
    :revenge(enemy) =>
      vengeances(who, enemy) + aimed_at(world.beloved(enemy), prize => [:wed(prize)])
    :throne => aimed_at(world.monarch, ruler => [:usurp(ruler), :wed(ruler)]) + [Deed.crown]
  }
}

// The desire is the character's own, and is still to be won.
spec fn is_open(desire: Desire, who: Singer, world: World) -> Bool {
  world.makes_sense() and world.wants(who, desire) and not rulebook.is_won(desire, who, world)
}

proof fn no_other_deed_wins(deed: Deed, desire: Desire, who: Singer, world: World) {
  require is_open(desire, who, world) and wins(deed, desire, who, world)
  claim winning_deeds(who, desire, world).has(deed)

  has_its_consequences(deed, who, world)
  after = deed.outcome(who, world)
  prove after.spouse(who) == consequences.spouse(who, deed, who, world)
  if desire is :revenge(enemy) and after.spouse(who) is some(prize) {
    prove after.wants(enemy, :love(prize))
      == consequences.wants(enemy, :love(prize), deed, who, world)
    prove if after.wants(enemy, :love(prize)) { world.wants(enemy, :love(prize)) }
    prove if world.wants(enemy, :love(prize)) { world.beloved(enemy) == prize }
  }
}

// Of two plans that are equally short, each character prefers the one that comes first here.
table vengeances(who: Singer, enemy: Singer) -> List<Deed> {
  :zuppo or :forchetta  | _ => [:duel(enemy), :poison(enemy), :denounce(enemy), :haunt(enemy)]
  :dolcina or :meringa  | _ => [:poison(enemy), :denounce(enemy), :duel(enemy), :haunt(enemy)]
  :mestolo or :coltello | _ => [:denounce(enemy), :duel(enemy), :poison(enemy), :haunt(enemy)]
}

// The deeds by which `who` might meet a need that isn't met.
fn remedies(need: Need, who: Singer, world: World) -> List<Deed> {
  match need {
    :here(other, :free) if world.is_here(other, :jailed) => [
      if other == who { :escape } else { :rescue(other) },
    ]
    :holds(other, prop) if other == who => ways_to_get(prop, world)
    :heart_free(other) => aimed_at(world.beloved(other), murders)
    :loves(other, _) => [:serenade(other), :bewitch(other)]
    :hates(other, _) | :no_love(other, _) if other != who => [:insult(other)]
    :no_grudge(other, _) => [:kneel(other), :bewitch(other)]
    :unmarried(other) => aimed_at(world.spouse(other), spouse => ways_to_part(other, spouse))
    :chorus(_) => [:rally]
    :empty_throne => aimed_at(world.monarch, murders)
    :judge_for(_) => aimed_at(world.monarch, ruler => [:usurp(ruler)]) + [Deed.crown]
    else => []
  }
}

// Whoever is killed or jailed drops what they hold.
fn ways_to_get(prop: Prop, world: World) -> List<Deed> {
  owner = world.holder(prop) else return [:fetch(prop)]
  [:steal(prop, owner), :denounce(owner), :poison(owner), :duel(owner)]
}

// The honey ends a marriage whichever of the two it's used on.
fn ways_to_part(one: Singer, spouse: Singer) -> List<Deed> {
  murders(spouse) + [Deed.bewitch(one), Deed.bewitch(spouse)]
}

fn murders(victim: Singer) -> List<Deed> { [:poison(victim), :duel(victim)] }

fn aimed_at(target: Singer?, deeds: fn(Singer) -> List<Deed>) -> List<Deed> {
  deeds(target else return [])
}
