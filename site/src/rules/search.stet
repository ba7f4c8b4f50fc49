// The search for a shortest plan that would win one desire.
import ./cast { Desire, Singer }
import ./deeds { Deed, all_deeds }
import ./reach
import ./rulebook
import ./scheme { arrives, is_open, is_within, one_more_step, would_win }
import ./working_back { useful_deeds, wins }
import ./world { World }

// Nobody in an opera thinks further ahead than this.
pub const max_steps = 5

// A direct search tries only the deeds that bear on a desire, so it can miss a roundabout plan. An
// exhaustive one tries every deed.
pub type Search = direct | exhaustive

// This is a breadth-first search. It keeps the first plan that leads to each state of affairs.
pub fn shortest_plan(who: Singer, desire: Desire, search: Search, start: World) -> List<Deed>? {
  spec is_near = is_open(desire, who, start) and is_within(1, desire, who, start)
  spec is_exhaustive = search == :exhaustive and start.makes_sense()
  claim if is_near and search == :direct {
    result is some([deed]) and wins(deed, desire, who, start)
  }

  claim if result is some(plan) {
    plan.size <= max_steps and would_win(desire, who, plan, start)
  }

  claim every enough in 0..=max_steps {
    if is_exhaustive and is_within(enough, desire, who, start) {
      result is some(plan) and plan.size <= enough
    }
  }

  if start.has_won(who, desire) { return List<Deed>() }
  var plans = Map<World, List<Deed>>()
  plans[start] = []
  for length in 1..=max_steps {
    invariant if is_near and search == :direct {
      length == 1 and plans.has(start) and every world, _ in plans { world == start }
    }

    invariant every world, steps in plans { is_draft(steps, length - 1, desire, who, start, world) }

    // If any plan would win, then one of those that are kept can still be finished as soon.
    invariant every enough in 0..=max_steps {
      if is_exhaustive and is_within(enough, desire, who, start) {
        enough >= length
          and any world, _ in plans { is_within(enough - length + 1, desire, who, world) }
      }
    }

    var longer = Map<World, List<Deed>>()
    for world, steps in plans {
      invariant if is_near and search == :direct { _rest.has(start) }
      invariant every next, more in longer { is_draft(more, length, desire, who, start, next) }

      // If a plan that's been extended could win in time, so can one of the longer ones.
      invariant every done, _ in plans {
        if is_exhaustive and not _rest.has(done) {
          every left in 0..=max_steps - length {
            if is_within(left + 1, desire, who, done) {
              any next, _ in longer { is_within(left, desire, who, next) }
            }
          }
        }
      }

      spec earlier = longer
      deeds = deeds_to_try(who, desire, search, world)
      for at, deed in deeds {
        invariant every tried in deeds[..at] { not wins(tried, desire, who, world) }
        invariant every next, more in longer { is_draft(more, length, desire, who, start, next) }
        invariant every next, _ in earlier { longer.has(next) }
        invariant every tried in deeds[..at] {
          every left in 0..=max_steps - length {
            if is_exhaustive and is_within(left, desire, who, tried.outcome(who, world)) {
              longer.has(tried.outcome(who, world))
            }
          }
        }

        next = deed.outcome(who, world)
        proof one_more_step(steps, deed, desire, who, start, world)
        if next.has_won(who, desire) { return steps + [deed] }

        // A plan is dropped only if it couldn't win in the steps that are left.
        prove every left in 0..=max_steps - length {
          if is_exhaustive and is_within(left, desire, who, next) {
            reach.lower_bound(who, desire, next) is some(bound) and bound <= left
          }
        } by {
          reach.is_never_too_many(who, desire, next, left)
        }

        to_go = reach.lower_bound(who, desire, next) else continue
        if length + to_go <= max_steps and not longer.has(next) { longer[next] = steps + [deed] }
      }

      prove every tried: Deed {
        every left in 0..=max_steps - length {
          if is_exhaustive
              and rulebook.allows(tried, who, world)
              and is_within(left, desire, who, tried.outcome(who, world)) {
            longer.has(tried.outcome(who, world))
          }
        }
      }

      prove every left in 0..=max_steps - length {
        if is_exhaustive and is_within(left + 1, desire, who, world) {
          any next, _ in longer { is_within(left, desire, who, next) }
        }
      }
    }

    plans = longer
  }

  none
}

// These steps lead from the start to this world, where the desire is still to be won.
spec fn is_draft(
  steps: [Deed],
  length: Int,
  desire: Desire,
  who: Singer,
  start: World,
  world: World,
) -> Bool {
  steps.size == length
    and not rulebook.is_won(desire, who, world)
    and (if start.makes_sense() { world.makes_sense() })
    and arrives(steps, who, start, world)
}

fn deeds_to_try(who: Singer, desire: Desire, search: Search, world: World) -> List<Deed> {
  claim every deed in result { rulebook.allows(deed, who, world) }
  claim every deed: Deed {
    if search == :exhaustive and rulebook.allows(deed, who, world) { result.has(deed) }
  }

  match search {
    :direct => useful_deeds(who, desire, world)
    :exhaustive => all_deeds().filter(deed => deed.is_possible(who, world))
  }
}
