// The repertoire: what each operatic deed requires, and what it does.
import ./cast { Desire, Prop, Singer }
import ./consequences
import ./rulebook
import ./world { Condition, Role, World }

pub type Deed =
  | fetch(Prop)
  | steal(Prop, Singer)
  | serenade(Singer)
  | bewitch(Singer)
  | kneel(Singer)
  | wed(Singer)
  | insult(Singer)
  | duel(Singer)
  | poison(Singer)
  | denounce(Singer)
  | haunt(Singer)
  | rescue(Singer)
  | escape
  | rally
  | crown
  | usurp(Singer)

// Don't reorder this list. Of two plans that are equally short, an exhaustive search takes the one
// whose deeds come first in it, so old links and saves depend on its order.
pub fn all_deeds() -> List<Deed> {
  claim every deed: Deed { result.has(deed) }

  [Deed.escape, Deed.rally, Deed.crown]
    + Prop.all.map(prop => Deed.fetch(prop))
    + Singer.all.flat_map(deeds_done_to)
}

// This is part of `all_deeds`, so old links and saves depend on its order too.
fn deeds_done_to(other: Singer) -> List<Deed> {
  [Deed.serenade(other), :bewitch(other), :kneel(other), :wed(other), :insult(other), :duel(other)]
    + [Deed.poison(other), :denounce(other), :haunt(other), :rescue(other), :usurp(other)]
    + Prop.all.map(prop => Deed.steal(prop, other))
}

// The character that a deed is done to, if there is one.
pub fn Deed.target(self) -> Singer? {
  match self {
    :steal(_, other) | :serenade(other) | :bewitch(other) | :kneel(other) | :wed(other) => other
    :insult(other) | :duel(other) | :poison(other) | :denounce(other) => other
    :haunt(other) | :rescue(other) | :usurp(other) => other
    :fetch(_) | :escape | :rally | :crown => none
  }
}

// Whether a deed kills or jails this character.
pub fn Deed.fells(self, victim: Singer) -> Bool {
  self is :duel(_) | :poison(_) | :denounce(_) and @target() == victim
}

// Requirements are data, so that the planner can ask which one is missing and the page can list
// them.
pub type Need =
  | here(Singer, Condition)
  | alive(Singer)
  | unclaimed(Prop)
  | holds(Singer, Prop)
  | heart_free(Singer)
  | loves(Singer, Singer)
  | no_love(Singer, Singer)
  | hates(Singer, Singer)
  | no_grudge(Singer, Singer)
  | unmarried(Singer)
  | chorus(Singer)
  | no_chorus(Singer)
  | reigns(Singer)
  | empty_throne
  | judge_for(Singer)

pub fn Need.is_met(self, world: World) -> Bool {
  match self {
    :here(who, condition) => world.is_here(who, condition)
    :alive(who) => world.is_here_alive(who)
    :unclaimed(prop) => world.holder(prop) is none
    :holds(who, prop) => world.holder(prop) == who
    :heart_free(who) => world.beloved(who) is none
    :loves(who, other) => world.wants(who, :love(other))
    :no_love(who, other) => not world.wants(who, :love(other))
    :hates(who, other) => world.wants(who, :revenge(other))
    :no_grudge(who, other) => not world.wants(who, :revenge(other))
    :unmarried(who) => world.spouse(who) is none
    :chorus(who) => world.favorite == who
    :no_chorus(who) => world.favorite != who
    :reigns(who) => world.monarch == who
    :empty_throne => world.monarch is none
    :judge_for(who) => world.monarch is some(judge) and judge != who and world.is_here(judge, :free)
  }
}

// The condition that a character has to be in to do this deed.
fn Deed.need_of_doer(self, doer: Singer) -> Need {
  match self {
    :haunt(_) => :here(doer, :ghost)
    :escape => :here(doer, :jailed)
    :rally => :alive(doer)
    else => :here(doer, :free)
  }
}

fn Deed.need_of_target(self, target: Singer) -> Need {
  :here(target, if self is :rescue(_) { :jailed } else { :free })
}

// What a deed requires, apart from the presence of those who take part in it.
pub table plot_needs(deed: Deed, doer: Singer) -> List<Need> {
  :fetch(prop)        | _ => [:unclaimed(prop)]
  :steal(prop, other) | _ => [:holds(other, prop), :holds(doer, :cloak)]
  :serenade(other)    | _ => [:heart_free(other), :no_grudge(other, doer)]
  :bewitch(other)     | _ => [:holds(doer, :honey), :no_love(other, doer)]
  :kneel(other)       | _ => [:hates(other, doer)]
  :wed(other)         | _ => [:loves(other, doer), :unmarried(doer), :unmarried(other)]
  :insult(other)      | _ => [:no_grudge(other, doer), :no_love(doer, other)]
  :duel(other)        | _ => [:holds(doer, :sword), :hates(other, doer), :no_love(doer, other)]
  :poison(other)      | _ => [:holds(doer, :vinegar), :no_grudge(other, doer), :no_love(doer, other)]
  :denounce(other)    | _ => [:holds(doer, :letter), :judge_for(other), :no_love(doer, other)]
  :haunt(other)       | _ => [:hates(doer, other)]
  :rescue(_)          | _ => [:holds(doer, :cloak)]
  :escape             | _ => [:chorus(doer)]
  :rally              | _ => [:no_chorus(doer)]
  :crown              | _ => [:empty_throne, :chorus(doer)]
  :usurp(other)       | _ => [:reigns(other), :holds(doer, :sword), :chorus(doer)]
}

pub fn Deed.needs(self, doer: Singer) -> List<Need> {
  var needs = plot_needs(self, doer)
  needs.push(@need_of_doer(doer))
  if @target() is some(other) { needs.push(@need_of_target(other)) }
  needs
}

pub fn Deed.is_possible(self, doer: Singer, world: World) -> Bool {
  claim result == rulebook.allows(self, doer, world)

  // A borrowed utensil neither does a deed nor has one done to it.
  claim if result { not world.is_borrowed(doer) }
  claim if result and @target() is some(other) { not world.is_borrowed(other) }

  @target() != doer and @needs(doer).all(need => need.is_met(world))
}

// How things stand once the deed is done.
pub fn Deed.outcome(self, doer: Singer, before: World) -> World {
  // No deed has any say over the cook.
  claim result.borrowed == before.borrowed
  claim every who: Singer { result.role(who).excuse == before.role(who).excuse }

  // The deeds that fell someone are just the ones that kill or jail.
  claim every who: Singer {
    now = result.role(who).condition
    if @fells(who) { now != :free } else { now == :free or now == before.role(who).condition }
  }

  claim if @is_possible(doer, before) and before.only_ghosts_haunt() { result.only_ghosts_haunt() }
  claim if @is_possible(doer, before) and before.makes_sense() { result.makes_sense() }

  var world = copy before
  match self {
    :fetch(prop) | :steal(prop, _) => world.holders[Int(prop)] = doer
    :serenade(other) => world.kindle(other, :love(doer))
    :bewitch(other) => bewitch(edit world, doer, other)
    :kneel(other) => world.role(other).desires.retain(desire => desire != :revenge(doer))
    :wed(other) => wed(edit world, doer, other)
    :insult(other) => world.kindle(other, :revenge(doer))
    :duel(other) | :poison(other) => slay(edit world, doer, other)
    :denounce(other) => jail(edit world, doer, other)
    :haunt(other) => {
      world.role(doer).haunting = other
      world.dethrone(other)
    }
    :rescue(other) => world.role(other).condition = :free
    :escape => world.role(doer).condition = :free
    :rally => world.favorite = doer
    :crown => world.monarch = doer
    :usurp(other) => {
      world.monarch = doer
      world.kindle(other, :revenge(doer))
    }
  }

  if @prop_used() is some(prop) { world.holders[Int(prop)] = none }
  world
}

// A deed has all of its consequences, and no others.
pub proof fn has_its_consequences(deed: Deed, doer: Singer, before: World) {
  require before.makes_sense() and rulebook.allows(deed, doer, before)

  spec world = deed.outcome(doer, before)
  claim consequences.follow(deed, doer, before, world)
  claim every prop: Prop {
    world.holders[Int(prop)] == consequences.holder(prop, deed, doer, before)
  }

  if deed is :poison(victim) { poison_is_like_a_duel(victim, doer, before, world) }
}

proof fn poison_is_like_a_duel(victim: Singer, killer: Singer, before: World, after: World) {
  require consequences.follow(:duel(victim), killer, before, after)
  claim consequences.follow(:poison(victim), killer, before, after)
}

// The prop that goes back to the back of the drawer afterward.
pub fn Deed.prop_used(self) -> Prop? {
  match self {
    :steal(_, _) | :rescue(_) => :cloak
    :bewitch(_) => :honey
    :duel(_) | :usurp(_) => :sword
    :poison(_) => :vinegar
    :denounce(_) => :letter
    else => none
  }
}

fn bewitch(edit world: World, doer: Singer, victim: Singer) {
  claim if old world.makes_sense() and doer != victim {
    world.makes_sense() and consequences.follow(:bewitch(victim), doer, old world, world)
  }

  if world.spouse(victim) is some(jilted) and jilted != doer {
    world.end_marriage(victim)
    world.kindle(jilted, :revenge(doer))
  }

  world.kindle(victim, :love(doer))
}

// Whoever loves one of the couple swears revenge on the other.
fn wed(edit world: World, doer: Singer, other: Singer) {
  spec start = old world
  claim if start.hearts_make_sense() and doer != other {
    every who: Singer {
      every desire: Desire {
        world.wants(who, desire) == consequences.wants(who, desire, :wed(other), doer, start)
      }
    }
  }

  claim if old world.hearts_make_sense() { world.hearts_make_sense() }
  claim world == World { ..old world, roles: world.roles }
  claim every who: Singer {
    spouse = if who == doer {
      some(other)
    } else if who == other {
      some(doer)
    } else {
      (old world).spouse(who)
    }

    world.role(who) == Role { ..(old world).role(who), spouse, desires: world.role(who).desires }
  }

  world.role(doer).spouse = other
  world.role(other).spouse = doer
  for at, guest in Singer.all {
    invariant if start.hearts_make_sense() and doer != other {
      every who: Singer {
        every desire: Desire {
          world.wants(who, desire)
            == if Int(who) < at {
              consequences.wants(who, desire, :wed(other), doer, start)
            } else {
              start.wants(who, desire)
            }
        }
      }
    }

    if guest == doer or guest == other { continue }
    if world.wants(guest, :love(doer)) { world.kindle(guest, :revenge(other)) }
    if world.wants(guest, :love(other)) { world.kindle(guest, :revenge(doer)) }
  }
}

fn slay(edit world: World, killer: Singer, victim: Singer) {
  spec is_sensible =
    old world.makes_sense() and killer != victim and not old world.wants(killer, :love(victim))
  claim if is_sensible { world.makes_sense() }
  claim if is_sensible and old world.is_here(victim, :free) {
    consequences.follow(:duel(victim), killer, old world, world)
  }

  claim every prop: Prop {
    owner = (old world).holder(prop)
    world.holder(prop) == if owner == victim { none } else { owner }
  }

  for at, mourner in Singer.all {
    invariant world.differs_only_in_desires(old world)
    invariant every who: Singer {
      is_moved = Int(who) < at
        and (old world).wants(who, :love(victim))
        and world.role(who).condition != :ghost
      every desire: Desire {
        had = (old world).wants(who, desire)
        world.wants(who, desire)
          == if is_moved {
            desire == :revenge(killer)
              or (had and not consequences.clashes(:revenge(killer), desire))
          } else {
            had
          }
      }
    }

    invariant if is_sensible {
      world.makes_sense() and not world.wants(killer, :love(victim))
    }

    if world.wants(mourner, :love(victim)) { world.kindle(mourner, :revenge(killer)) }
  }

  world.mourn(victim)
  world.drop_props(victim)
  world.role(victim).condition = :ghost
  world.role(victim).desires = [:revenge(killer)]
  prove if is_sensible and old world.is_here(victim, :free) {
    every who: Singer {
      world.spouse(who) == consequences.spouse(who, :duel(victim), killer, old world)
    }
  }

  prove if is_sensible and old world.is_here(victim, :free) {
    every who: Singer {
      every desire: Desire {
        world.wants(who, desire)
          == consequences.wants(who, desire, :duel(victim), killer, old world)
      }
    }
  }
}

fn jail(edit world: World, accuser: Singer, accused: Singer) {
  claim if old world.makes_sense() and accuser != accused and old world.monarch != accused {
    world.makes_sense()
  }

  claim if accuser != accused and old world.is_here(accused, :free) {
    consequences.follow(:denounce(accused), accuser, old world, world)
  }

  world.role(accused).condition = :jailed
  world.drop_props(accused)
  world.kindle(accused, :revenge(accuser))
}
