// How a character works out what to do next. The search only proposes: `Scheme.is_sound` decides.
import ./cast { Desire, Prop, Singer }
import ./consequences
import ./deeds { Deed, Need, has_its_consequences }
import ./rulebook
import ./scheme { Scheme, is_within }
import ./world { World }

// Nobody in an opera thinks further ahead than this.
pub const max_steps = 5

// A scheme for each character who has one, in the order of the cast.
pub fn schemes(world: World) -> List<Scheme> {
  claim every who: Singer {
    if scheme_for(who, world) is some(scheme) { result.has(scheme) }
  }

  claim every scheme in result { scheme_for(scheme.who, world) == scheme }
  claim never panics
  claim terminates

  Singer.all.filter_map(who => scheme_for(who, world))
}

// A character pursues the newest desire that it can see a way to win.
pub fn scheme_for(who: Singer, world: World) -> Scheme? {
  claim if result is some(scheme) { scheme.who == who and scheme.is_sound(world) }

  // Whoever is one deed from a desire is never idle, and never pursues an older one.
  claim every age, desire in world.role(who).desires {
    if world.makes_sense() and is_one_deed_away(desire, who, world) {
      result is some(scheme) and world.role(who).desires[..age + 1].has(scheme.desire)
    }
  }

  // Nor do they take a longer way to it.
  claim if result is some(scheme)
      and world.makes_sense()
      and is_one_deed_away(scheme.desire, who, world) {
    scheme.later.is_empty()
  }

  // Nobody is idle who could win a desire in five steps.
  claim every desire in world.role(who).desires {
    if is_open(desire, who, world) and is_within(max_steps, desire, who, world) {
      result is not none
    }
  }

  claim never panics
  claim terminates

  if world.is_borrowed(who) { return none }
  for desire in world.role(who).desires {
    steps = shortest_plan(who, desire, world) else continue
    deed = steps.first() else continue
    scheme = Scheme { who, desire, deed, later: steps[1..] }
    if scheme.is_sound(world) { return scheme }
  }

  none
}

spec fn is_one_deed_away(desire: Desire, who: Singer, world: World) -> Bool {
  not rulebook.is_won(desire, who, world) and any deed: Deed { wins(deed, desire, who, world) }
}

// `outcome` returns unless memory runs out.
spec fn wins(deed: Deed, desire: Desire, who: Singer, world: World) -> Bool {
  rulebook.allows(deed, who, world)
    and deed.outcome(who, world) returns _
    and rulebook.is_won(desire, who, deed.outcome(who, world))
}

// This is a breadth-first search, which tries only the deeds that bear on the desire.
fn shortest_plan(who: Singer, desire: Desire, start: World) -> List<Deed>? {
  spec is_near = is_open(desire, who, start) and is_one_deed_away(desire, who, start)
  claim if is_near { result is some([deed]) and wins(deed, desire, who, start) }

  if start.has_won(who, desire) { return List<Deed>() }
  var seen = Set.of([start])
  var queue = Deque<(World, List<Deed>)>()
  queue.push_back((start, []))
  while queue.pop_front() is some((world, steps)) {
    invariant if is_near {
      queue.size == 1 and queue[0].0 == start and queue[0].1.is_empty()
    }

    invariant every entry in queue { entry.1.size < max_steps }
    decreases (
      waiting(queue, 0),
      waiting(queue, 1),
      waiting(queue, 2),
      waiting(queue, 3),
      waiting(queue, 4),
    )

    spec rest = queue
    deeds = useful_deeds(who, desire, world)
    for at, deed in deeds {
      invariant every tried in deeds[..at] { not wins(tried, desire, who, world) }
      invariant every entry in queue { entry.1.size < max_steps }
      invariant every length in 0..=steps.size { waiting(queue, length) == waiting(rest, length) }

      next = deed.outcome(who, world)
      if next.has_won(who, desire) { return steps + [deed] }
      if steps.size + 1 == max_steps or seen.has(next) { continue }
      seen.add(next)
      queue.push_back((next, steps + [deed]))
    }

    prove every deed: Deed {
      if deeds.has(deed) { not wins(deed, desire, who, world) }
    }

    prove not is_near
  }

  none
}

// The search ends because it replaces each plan only with longer ones.
spec fn waiting(queue: Deque<(World, List<Deed>)>, steps: Int) -> Int {
  queue.count(entry => entry.1.size == steps)
}

// Works back from the deeds that could win a desire, through whatever each of them lacks, to those
// that can be done now.
fn useful_deeds(who: Singer, desire: Desire, world: World) -> List<Deed> {
  claim every deed in result { rulebook.allows(deed, who, world) }
  claim every deed: Deed {
    if is_open(desire, who, world) and wins(deed, desire, who, world) { result.has(deed) }
  }

  var wanted = winning_deeds(who, desire, world)
  prove every deed: Deed {
    if is_open(desire, who, world) and wins(deed, desire, who, world) { wanted.has(deed) }
  } by {
    no_other_deed_wins(deed, desire, who, world)
  }

  var at = 0
  while at < wanted.size {
    decreases (left_out(wanted), wanted.size - at)

    lacking = wanted[at].needs(who).filter(need => not need.is_met(world))
    spec earlier = wanted
    for remedy in lacking.flat_map(need => remedies(need, who, world)) {
      invariant wanted == earlier or left_out(wanted) < left_out(earlier)

      proof adding_leaves_fewer_out(wanted, remedy)
      if not wanted.has(remedy) { wanted.push(remedy) }
    }

    at += 1
  }

  wanted.filter(deed => deed.is_possible(who, world))
}

spec fn all_deeds() -> [Deed] {
  [Deed.escape, Deed.rally, Deed.crown]
    + Prop.all.map(prop => Deed.fetch(prop))
    + Singer.all.flat_map(deeds_done_to)
}

spec fn deeds_done_to(other: Singer) -> [Deed] {
  [Deed.serenade(other), :bewitch(other), :kneel(other), :wed(other), :insult(other), :duel(other)]
    + [Deed.poison(other), :denounce(other), :haunt(other), :rescue(other), :usurp(other)]
    + Prop.all.map(prop => Deed.steal(prop, other))
}

// Working back ends because there are only so many deeds to add.
spec fn left_out(deeds: [Deed]) -> Int { all_deeds().count(deed => not deeds.has(deed)) }

proof fn adding_leaves_fewer_out(deeds: [Deed], added: Deed) {
  claim deeds.has(added) or left_out(deeds + [added]) < left_out(deeds)

  if added.target() is some(other) { prove deeds_done_to(other).has(added) }
  prove all_deeds().has(added)
}

fn winning_deeds(who: Singer, desire: Desire, world: World) -> List<Deed> {
  match desire {
    :love(beloved) => [:wed(beloved)]
    :revenge(enemy) =>
      vengeances(who, enemy) + aimed_at(world.beloved(enemy), prize => [:wed(prize)])
    :throne => aimed_at(world.monarch, ruler => [:usurp(ruler), :wed(ruler)]) + [Deed.crown]
  }
}

// The desire is the character's own, and is still to be won.
spec fn is_open(desire: Desire, who: Singer, world: World) -> Bool {
  world.makes_sense() and world.wants(who, desire) and not rulebook.is_won(desire, who, world)
}

proof fn no_other_deed_wins(deed: Deed, desire: Desire, who: Singer, world: World) {
  require is_open(desire, who, world) and wins(deed, desire, who, world)
  claim winning_deeds(who, desire, world).has(deed)

  has_its_consequences(deed, who, world)
  after = deed.outcome(who, world)
  prove after.spouse(who) == consequences.spouse(who, deed, who, world)
  if desire is :revenge(enemy) and after.spouse(who) is some(prize) {
    prove after.wants(enemy, :love(prize))
      == consequences.wants(enemy, :love(prize), deed, who, world)
    prove if after.wants(enemy, :love(prize)) { world.wants(enemy, :love(prize)) }
    prove if world.wants(enemy, :love(prize)) { world.beloved(enemy) == prize }
  }
}

// Of two plans that are equally short, each character prefers the one that comes first here.
table vengeances(who: Singer, enemy: Singer) -> List<Deed> {
  :zuppo or :forchetta  | _ => [:duel(enemy), :poison(enemy), :denounce(enemy), :haunt(enemy)]
  :dolcina or :meringa  | _ => [:poison(enemy), :denounce(enemy), :duel(enemy), :haunt(enemy)]
  :mestolo or :coltello | _ => [:denounce(enemy), :duel(enemy), :poison(enemy), :haunt(enemy)]
}

// The deeds by which `who` might meet a need that isn't met.
fn remedies(need: Need, who: Singer, world: World) -> List<Deed> {
  match need {
    :here(other, :free) if world.is_here(other, :jailed) => [
      if other == who { :escape } else { :rescue(other) },
    ]
    :holds(other, prop) if other == who => ways_to_get(prop, world)
    :heart_free(other) => aimed_at(world.beloved(other), murders)
    :loves(other, _) => [:serenade(other), :bewitch(other)]
    :hates(other, _) | :no_love(other, _) if other != who => [:insult(other)]
    :no_grudge(other, _) => [:kneel(other), :bewitch(other)]
    :unmarried(other) => aimed_at(world.spouse(other), spouse => ways_to_part(other, spouse))
    :chorus(_) => [:rally]
    :empty_throne => aimed_at(world.monarch, murders)
    :judge_for(_) => aimed_at(world.monarch, ruler => [:usurp(ruler)]) + [Deed.crown]
    else => []
  }
}

// Whoever is killed or jailed drops what they hold.
fn ways_to_get(prop: Prop, world: World) -> List<Deed> {
  owner = world.holder(prop) else return [:fetch(prop)]
  [:steal(prop, owner), :denounce(owner), :poison(owner), :duel(owner)]
}

// The honey ends a marriage whichever of the two it's used on.
fn ways_to_part(one: Singer, spouse: Singer) -> List<Deed> {
  murders(spouse) + [Deed.bewitch(one), Deed.bewitch(spouse)]
}

fn murders(victim: Singer) -> List<Deed> { [:poison(victim), :duel(victim)] }

fn aimed_at(target: Singer?, deeds: fn(Singer) -> List<Deed>) -> List<Deed> {
  deeds(target else return [])
}
