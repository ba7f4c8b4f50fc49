// The search for a shortest plan that would win one desire.
import ./cast { Desire, Singer }
import ./deeds { Deed, all_deeds }
import ./reach
import ./rulebook
import ./scheme { arrives, is_open, is_within, one_more_step, would_win }
import ./working_back { useful_deeds, wins }
import ./world { World }

part search_proof

// Nobody in an opera thinks further ahead than this.
pub const max_steps = 5

// A direct search tries only the deeds that bear on a desire, so it can miss a roundabout plan. An
// exhaustive one tries every deed.
pub type Search = direct | exhaustive

// What stays the same all through one search.
data Quest { who: Singer, desire: Desire, search: Search, start: World }

// Unfinished plans of one length, each under the world that it leads to.
type Drafts = Map<World, List<Deed>>

// This is a breadth-first search. Of two plans that are equally short, it takes the one whose deeds
// are tried first.
pub fn shortest_plan(who: Singer, desire: Desire, search: Search, start: World) -> List<Deed>? {
  claim if result is some(plan) {
    plan.size <= max_steps and would_win(desire, who, plan, start)
  }

  claim every enough in 0..=sure_steps(who, desire, search, start) {
    if is_within(enough, desire, who, start) { result is some(plan) and plan.size <= enough }
  }

  if start.has_won(who, desire) { return List<Deed>() }
  quest = Quest { who, desire, search, start }
  var drafts = Drafts()
  drafts[start] = []
  for length in 1..=max_steps {
    invariant quest.are_drafts(drafts, length - 1) and quest.has_missed_nothing(drafts, length - 1)

    var longer = Drafts()
    for world, steps in drafts {
      invariant quest.are_drafts(longer, length)
      invariant every done, _ in drafts {
        _rest.has(done) or quest.carries_on(done, longer, length)
      }

      if quest.extend(steps, world, edit longer) is some(plan) { return plan }
    }

    drafts = longer
  }

  none
}

// A search never misses a plan of up to this many steps.
pub spec fn sure_steps(who: Singer, desire: Desire, search: Search, start: World) -> Int {
  match search {
    :exhaustive if start.makes_sense() => max_steps
    :direct if is_open(desire, who, start) => 1
    else => 0
  }
}

// Tries each deed as the next step of a draft. If one wins, this returns the finished plan. Until
// then, it adds to `longer` each draft that reaches a new world and might still win in time.
fn Quest.extend(self, steps: [Deed], world: World, edit longer: Drafts) -> List<Deed>? {
  // The claims are for a caller that has kept the invariants of `shortest_plan`.
  spec is_ready = @is_draft(steps, world) and @are_drafts(old longer, steps.size + 1)
  claim if is_ready and result is some(plan) {
    plan.size == steps.size + 1 and would_win(@desire, @who, plan, @start)
  }

  claim if is_ready and result is none {
    @are_drafts(longer, steps.size + 1) and @carries_on(world, longer, steps.size + 1)
  }

  claim keeps_all(old longer, longer)

  length = steps.size + 1
  deeds = @deeds_to_try(world)
  for at, deed in deeds {
    invariant if is_ready {
      @are_drafts(longer, length) and @follows_up(deeds[..at], world, longer, length)
    }

    proof if is_ready { one_more_step(steps, deed, @desire, @who, @start, world) }
    proof if is_ready { @lower_bound_is_safe(deed.outcome(@who, world), length) }

    next = deed.outcome(@who, world)
    if next.has_won(@who, @desire) { return steps + [deed] }
    to_go = reach.lower_bound(@who, @desire, next) else continue
    if length + to_go <= max_steps and not longer.has(next) { longer[next] = steps + [deed] }
  }

  proof if is_ready { @enough_was_tried(steps, world, deeds, longer) }
  none
}

fn Quest.deeds_to_try(self, world: World) -> List<Deed> {
  claim every deed in result { rulebook.allows(deed, @who, world) }
  claim every deed: Deed {
    if @must_try(deed, world) { result.has(deed) }
  }

  match @search {
    :direct => useful_deeds(@who, @desire, world)
    :exhaustive => all_deeds().filter(deed => deed.is_possible(@who, world))
  }
}
