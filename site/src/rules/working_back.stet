// The deeds that bear on a desire, which are the only ones that a direct search tries.
//
// Of two plans that are equally short, the search takes the one that it meets first. So old links
// and saves depend on the order of every list here, as well as on what's in it.
import ./cast { Desire, Prop, Singer }
import ./consequences
import ./deeds { Deed, Need, all_deeds, has_its_consequences }
import ./rulebook
import ./scheme { is_open }
import ./world { World }

// Works back from the deeds that could win a desire, through whatever each of them lacks, to those
// that can be done now.
pub fn useful_deeds(who: Singer, desire: Desire, world: World) -> List<Deed> {
  claim every deed in result { rulebook.allows(deed, who, world) }
  claim every deed: Deed {
    if is_open(desire, who, world) and wins(deed, desire, who, world) { result.has(deed) }
  }

  var wanted = winning_deeds(who, desire, world)
  prove every deed: Deed {
    if is_open(desire, who, world) and wins(deed, desire, who, world) { wanted.has(deed) }
  } by {
    no_other_deed_wins(deed, desire, who, world)
  }

  var at = 0
  while at < wanted.size {
    decreases (left_out(wanted), wanted.size - at)

    lacking = wanted[at].needs(who).filter(need => not need.is_met(world))
    spec earlier = wanted
    for remedy in lacking.flat_map(need => remedies(need, who, world)) {
      invariant wanted == earlier or left_out(wanted) < left_out(earlier)

      proof adding_leaves_fewer_out(wanted, remedy)
      if not wanted.has(remedy) { wanted.push(remedy) }
    }

    at += 1
  }

  wanted.filter(deed => deed.is_possible(who, world))
}

fn winning_deeds(who: Singer, desire: Desire, world: World) -> List<Deed> {
  match desire {
    :love(beloved) => [:wed(beloved)]
    :revenge(enemy) =>
      vengeances(who, enemy) + aimed_at(world.beloved(enemy), prize => [:wed(prize)])
    :throne => aimed_at(world.monarch, ruler => [:usurp(ruler), :wed(ruler)]) + [Deed.crown]
  }
}

// Of two plans that are equally short, each character prefers the one that comes first here.
table vengeances(who: Singer, enemy: Singer) -> List<Deed> {
  :zuppo or :forchetta  | _ => [:duel(enemy), :poison(enemy), :denounce(enemy), :haunt(enemy)]
  :dolcina or :meringa  | _ => [:poison(enemy), :denounce(enemy), :duel(enemy), :haunt(enemy)]
  :mestolo or :coltello | _ => [:denounce(enemy), :duel(enemy), :poison(enemy), :haunt(enemy)]
}

// The deeds by which `who` might meet a need that isn't met.
fn remedies(need: Need, who: Singer, world: World) -> List<Deed> {
  match need {
    :here(other, :free) if world.is_here(other, :jailed) => [
      if other == who { :escape } else { :rescue(other) },
    ]
    :holds(other, prop) if other == who => ways_to_get(prop, world)
    :heart_free(other) => aimed_at(world.beloved(other), murders)
    :loves(other, _) => [:serenade(other), :bewitch(other)]
    :hates(other, _) | :no_love(other, _) if other != who => [:insult(other)]
    :no_grudge(other, _) => [:kneel(other), :bewitch(other)]
    :unmarried(other) => aimed_at(world.spouse(other), spouse => ways_to_part(other, spouse))
    :chorus(_) => [:rally]
    :empty_throne => aimed_at(world.monarch, murders)
    :judge_for(_) => aimed_at(world.monarch, ruler => [:usurp(ruler)]) + [Deed.crown]
    else => []
  }
}

// Whoever is killed or jailed drops what they hold.
fn ways_to_get(prop: Prop, world: World) -> List<Deed> {
  owner = world.holder(prop) else return [:fetch(prop)]
  [:steal(prop, owner), :denounce(owner), :poison(owner), :duel(owner)]
}

// The honey ends a marriage whichever of the two it's used on.
fn ways_to_part(one: Singer, spouse: Singer) -> List<Deed> {
  murders(spouse) + [Deed.bewitch(one), Deed.bewitch(spouse)]
}

fn murders(victim: Singer) -> List<Deed> { [:poison(victim), :duel(victim)] }

fn aimed_at(target: Singer?, deeds: fn(Singer) -> List<Deed>) -> List<Deed> {
  deeds(target else return [])
}

// `outcome` returns unless memory runs out.
pub spec fn wins(deed: Deed, desire: Desire, who: Singer, world: World) -> Bool {
  rulebook.allows(deed, who, world)
    and deed.outcome(who, world) returns _
    and rulebook.is_won(desire, who, deed.outcome(who, world))
}

proof fn no_other_deed_wins(deed: Deed, desire: Desire, who: Singer, world: World) {
  require is_open(desire, who, world) and wins(deed, desire, who, world)
  claim winning_deeds(who, desire, world).has(deed)

  has_its_consequences(deed, who, world)
  after = deed.outcome(who, world)
  prove after.spouse(who) == consequences.spouse(who, deed, who, world)
  if desire is :revenge(enemy) and after.spouse(who) is some(prize) {
    prove after.wants(enemy, :love(prize))
      == consequences.wants(enemy, :love(prize), deed, who, world)
    prove if after.wants(enemy, :love(prize)) { world.wants(enemy, :love(prize)) }
    prove if world.wants(enemy, :love(prize)) { world.beloved(enemy) == prize }
  }
}

// Working back ends because there are only so many deeds to add.
spec fn left_out(deeds: [Deed]) -> Int { all_deeds().count(deed => not deeds.has(deed)) }

proof fn adding_leaves_fewer_out(deeds: [Deed], added: Deed) {
  claim deeds.has(added) or left_out(deeds + [added]) < left_out(deeds)
}
