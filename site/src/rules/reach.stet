// How far a desire is from being won, at the very least. This spares the planner hopeless searches.
import ./cast { Desire, Prop, Singer }
import ./consequences
import ./deeds { Deed, has_its_consequences }
import ./rulebook
import ./scheme { is_within }
import ./world { World }

// No plan wins the desire in fewer steps than this, though the shortest may take more. It's none
// only if no plan would win at all.
pub fn lower_bound(who: Singer, desire: Desire, world: World) -> Int? {
  if world.has_won(who, desire) { return 0 }
  match desire {
    :love(beloved) => steps_to_wed(who, beloved, world)
    // An enemy who's out of reach can only be spited, by a wedding.
    :revenge(enemy) if world.is_borrowed(enemy) =>
      steps_to_wed(who, try world.beloved(enemy), world)
    :throne if world.monarch is some(ruler) and world.is_borrowed(ruler) => none
    else => 1
  }
}

// Before the wedding, one's own spouse has to die, and the other has to be single and in love.
fn steps_to_wed(who: Singer, other: Singer, world: World) -> Int? {
  if other == who or not world.is_here_alive(other) { return none }
  if world.spouse(who) is some(spouse) and world.is_borrowed(spouse) { return none }
  is_married = world.spouse(who) is not none
  is_single = world.spouse(other) is none
  is_ready = is_single and world.wants(other, :love(who))

  // A serenade wins only a heart that's free. Anything more takes a weapon or the honey.
  needs_prop = is_married or not (is_ready or (is_single and world.beloved(other) is none))
  has_prop = [Prop.sword, :vinegar, :honey].any(prop => world.holder(prop) == who)
  1 + [is_married, not is_ready, needs_prop and not has_prop].count(takes_step => takes_step)
}

// No plan is shorter than that.
pub proof fn is_never_too_many(who: Singer, desire: Desire, world: World, steps: Int) {
  require world.makes_sense() and steps >= 0 and is_within(steps, desire, who, world)
  claim lower_bound(who, desire, world) is some(bound) and bound <= steps
  decreases steps

  if not rulebook.is_won(desire, who, world) {
    prove every deed: Deed {
      if rulebook.allows(deed, who, world)
          and deed.outcome(who, world) returns _
          and is_within(steps - 1, desire, who, deed.outcome(who, world)) {
        lower_bound(who, desire, world) is some(bound) and bound <= steps
      }
    } by {
      has_its_consequences(deed, who, world)
      is_never_too_many(who, desire, deed.outcome(who, world), steps - 1)
      a_deed_is_one_step(deed, who, desire, world, deed.outcome(who, world))
    }
  }
}

proof fn a_deed_is_one_step(deed: Deed, who: Singer, desire: Desire, before: World, after: World) {
  require is_step(deed, who, before, after)
  claim if lower_bound(who, desire, after) is some(later) {
    lower_bound(who, desire, before) is some(now) and now <= later + 1
  }

  match desire {
    :love(beloved) => a_deed_is_one_step_to_wed(deed, who, beloved, before, after)
    :revenge(enemy) => if before.is_borrowed(enemy) {
      prove every other: Singer {
        if after.wants(enemy, :love(other)) { before.beloved(enemy) == other }
      }

      prove after.role(enemy).condition == before.role(enemy).condition
      prove if after.role(who).haunting == enemy { before.role(who).haunting == enemy }
      if before.beloved(enemy) is some(prize) {
        a_deed_is_one_step_to_wed(deed, who, prize, before, after)
      }
    }
    :throne => {}
  }
}

proof fn a_deed_is_one_step_to_wed(
  deed: Deed,
  who: Singer,
  other: Singer,
  before: World,
  after: World,
) {
  require is_step(deed, who, before, after)
  claim if before.spouse(who) != other and after.spouse(who) == other {
    steps_to_wed(who, other, before) == 1
  }

  claim if before.spouse(who) != other and steps_to_wed(who, other, after) is some(later) {
    steps_to_wed(who, other, before) is some(now) and now <= later + 1
  }
}

// The deed is allowed, and takes the story from `before` to `after`.
spec fn is_step(deed: Deed, who: Singer, before: World, after: World) -> Bool {
  before.makes_sense()
    and after.makes_sense()
    and rulebook.allows(deed, who, before)
    and consequences.follow(deed, who, before, after)
    and every prop: Prop {
      after.holders[Int(prop)] == consequences.holder(prop, deed, who, before)
    }
}
