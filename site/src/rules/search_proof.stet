// The terms of the search's invariants. None of this runs. Wherever `length` is given, it's the
// number of steps in each of the drafts.
part of search

spec fn Quest.sure_steps(self) -> Int { sure_steps(@who, @desire, @search, @start) }

// These steps lead from the start to this world, where the desire is still to be won.
spec fn Quest.is_draft(self, steps: [Deed], world: World) -> Bool {
  arrives(steps, @who, @start, world)
    and not rulebook.is_won(@desire, @who, world)
    and (if @start.makes_sense() { world.makes_sense() })
}

spec fn Quest.are_drafts(self, drafts: Drafts, length: Int) -> Bool {
  every world, steps in drafts { steps.size == length and @is_draft(steps, world) }
}

spec fn keeps_all(earlier: Drafts, later: Drafts) -> Bool {
  every world, _ in earlier { later.has(world) }
}

// One of the drafts can be finished with this many more steps.
spec fn Quest.can_finish(self, drafts: Drafts, left: Int) -> Bool {
  any world, _ in drafts { is_within(left, @desire, @who, world) }
}

// If there's a plan that the search must find, one of the drafts can be finished as soon.
spec fn Quest.has_missed_nothing(self, drafts: Drafts, length: Int) -> Bool {
  every enough in 0..=@sure_steps() {
    if is_within(enough, @desire, @who, @start) {
      enough > length and @can_finish(drafts, enough - length)
    }
  }
}

// If such a plan goes through this world, one of the drafts that are a step longer does as well.
spec fn Quest.carries_on(self, world: World, longer: Drafts, length: Int) -> Bool {
  every left in 0..=@sure_steps() - length {
    if is_within(left + 1, @desire, @who, world) { @can_finish(longer, left) }
  }
}

// If such a plan does one of these deeds here, one of the longer drafts leads to its outcome.
spec fn Quest.follows_up(self, deeds: [Deed], world: World, longer: Drafts, length: Int) -> Bool {
  every deed in deeds {
    every left in 0..=@sure_steps() - length {
      if deed.outcome(@who, world) returns next and is_within(left, @desire, @who, next) {
        longer.has(next)
      }
    }
  }
}

// A direct search is sure to try only the deeds that would win at once.
spec fn Quest.must_try(self, deed: Deed, world: World) -> Bool {
  match @search {
    :exhaustive => rulebook.allows(deed, @who, world)
    :direct => is_open(@desire, @who, world) and wins(deed, @desire, @who, world)
  }
}

// A draft is dropped only if it couldn't win in the steps that are left.
proof fn Quest.lower_bound_is_safe(self, world: World, length: Int) {
  require if @start.makes_sense() { world.makes_sense() }
  require length >= 1
  claim every left in 0..=@sure_steps() - length {
    if is_within(left, @desire, @who, world) {
      reach.lower_bound(@who, @desire, world) is some(bound) and bound <= left
    }
  }

  prove every left in 0..=@sure_steps() - length {
    if is_within(left, @desire, @who, world) {
      reach.lower_bound(@who, @desire, world) is some(bound) and bound <= left
    }
  } by {
    reach.is_never_too_many(@who, @desire, world, left)
  }
}

// The deeds that were tried include the next step of any plan that the search must find.
proof fn Quest.enough_was_tried(self, steps: [Deed], world: World, deeds: [Deed], longer: Drafts) {
  spec length = steps.size + 1

  require @is_draft(steps, world)
  require every deed: Deed {
    if @must_try(deed, world) { deeds.has(deed) }
  }

  require @follows_up(deeds, world, longer, length)

  claim @carries_on(world, longer, length)

  prove every deed: Deed {
    every left in 0..=@sure_steps() - length {
      if rulebook.allows(deed, @who, world)
          and deed.outcome(@who, world) returns next
          and is_within(left, @desire, @who, next) {
        longer.has(next)
      }
    }
  }
}
