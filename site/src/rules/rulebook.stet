// What each deed and prompt requires, and what counts as winning, as Help tells it. The code is
// proved to agree with this. So this reads only a world's fields, and must never call the code that
// it checks.
import ./cast { Desire, Prop, Singer }
import ./deeds { Deed }
import ./prompts { Prompt }
import ./world { Condition, World }

pub spec fn is_on_stage(who: Singer, condition: Condition, world: World) -> Bool {
  not world.borrowed[Int(who)] and world.roles[Int(who)].condition == condition
}

pub spec fn loves(who: Singer, other: Singer, world: World) -> Bool {
  world.roles[Int(who)].desires.has(:love(other))
}

pub spec fn hates(who: Singer, other: Singer, world: World) -> Bool {
  world.roles[Int(who)].desires.has(:revenge(other))
}

spec fn holds(who: Singer, prop: Prop, world: World) -> Bool { world.holders[Int(prop)] == who }

pub spec fn spouse_of(who: Singer, world: World) -> Singer? { world.roles[Int(who)].spouse }

spec fn can_meet(one: Singer, other: Singer, world: World) -> Bool {
  one != other and is_on_stage(one, :free, world) and is_on_stage(other, :free, world)
}

pub spec fn allows(deed: Deed, you: Singer, world: World) -> Bool {
  is_free = is_on_stage(you, :free, world)
  is_jailed = is_on_stage(you, :jailed, world)
  has_peas = world.favorite == you
  match deed {
    :fetch(prop) => is_free and world.holders[Int(prop)] is none
    :steal(prop, them) =>
      can_meet(you, them, world) and holds(you, :cloak, world) and holds(them, prop, world)
    :serenade(them) => can_meet(you, them, world)
      and not hates(them, you, world)
      and every anyone: Singer { not loves(them, anyone, world) }
    :bewitch(them) =>
      can_meet(you, them, world) and holds(you, :honey, world) and not loves(them, you, world)
    :kneel(them) => can_meet(you, them, world) and hates(them, you, world)
    :wed(them) => can_meet(you, them, world)
      and loves(them, you, world)
      and spouse_of(you, world) is none
      and spouse_of(them, world) is none
    :insult(them) =>
      can_meet(you, them, world) and not hates(them, you, world) and not loves(you, them, world)
    :duel(them) => can_meet(you, them, world)
      and holds(you, :sword, world)
      and hates(them, you, world)
      and not loves(you, them, world)
    :poison(them) => can_meet(you, them, world)
      and holds(you, :vinegar, world)
      and not hates(them, you, world)
      and not loves(you, them, world)
    :denounce(them) => can_meet(you, them, world)
      and holds(you, :letter, world)
      and not loves(you, them, world)
      and world.monarch is some(judge)
      and can_meet(judge, them, world)
    :haunt(them) => is_on_stage(you, :ghost, world)
      and is_on_stage(them, :free, world)
      and hates(you, them, world)
    :rescue(them) => is_free and is_on_stage(them, :jailed, world) and holds(you, :cloak, world)
    :escape => is_jailed and has_peas
    :rally => (is_free or is_jailed) and not has_peas
    :crown => is_free and has_peas and world.monarch is none
    :usurp(them) => can_meet(you, them, world)
      and holds(you, :sword, world)
      and has_peas
      and world.monarch == them
  }
}

spec fn can_hear(who: Singer, world: World) -> Bool {
  is_on_stage(who, :free, world) or is_on_stage(who, :jailed, world)
}

pub spec fn allows_prompt(prompt: Prompt, world: World) -> Bool {
  match prompt {
    :whisper(who, desire) => can_hear(who, world)
      and (if desire is :love(them) | :revenge(them) { them != who and can_hear(them, world) })
      and world.roles[Int(who)].desires.get(0) != desire
      and not is_won(desire, who, world)
    :slip(who, prop) => is_on_stage(who, :free, world) and world.holders[Int(prop)] is none
  }
}

pub spec fn is_won(desire: Desire, you: Singer, world: World) -> Bool {
  match desire {
    :love(them) => spouse_of(you, world) == them
    :throne => world.monarch is some(ruler) and (ruler == you or spouse_of(you, world) == ruler)
    :revenge(them) => world.roles[Int(them)].condition is :ghost | :jailed
      or world.roles[Int(you)].haunting == them
      or any prize: Singer { loves(them, prize, world) and spouse_of(you, world) == prize }
  }
}
