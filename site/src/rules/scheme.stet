// What it means for a deed to be a step toward a desire.
import ./cast { Desire, Singer }
import ./deeds { Deed }
import ./rulebook
import ./world { World }

// `deed` is what the character would do now, and `later` is the rest of the plan.
pub data Scheme { key who: Singer, desire: Desire, deed: Deed, later: List<Deed> }

pub fn Scheme.steps(self) -> List<Deed> { [@deed] + @later }

// The desire is the character's own, and is still to be won.
pub spec fn is_open(desire: Desire, who: Singer, world: World) -> Bool {
  world.makes_sense()
    and world.roles[Int(who)].desires.has(desire)
    and not rulebook.is_won(desire, who, world)
}

// Whether each of these deeds is possible in its turn, and the desire is won after the last.
pub spec fn would_win(desire: Desire, who: Singer, deeds: [Deed], world: World) -> Bool {
  deed = deeds.first() else return rulebook.is_won(desire, who, world)
  rulebook.allows(deed, who, world) and would_win(desire, who, deeds[1..], deed.outcome(who, world))
}

// Whether some plan of at most this many steps would win. `outcome` returns unless memory runs out.
pub spec fn is_within(steps: Int, desire: Desire, who: Singer, world: World) -> Bool {
  rulebook.is_won(desire, who, world)
    or (steps > 0 and any deed: Deed {
      rulebook.allows(deed, who, world)
        and deed.outcome(who, world) returns _
        and is_within(steps - 1, desire, who, deed.outcome(who, world))
    })
}

// Whether each of these deeds is possible in its turn, and they leave things standing like this.
pub spec fn arrives(deeds: [Deed], who: Singer, start: World, end: World) -> Bool {
  deed = deeds.first() else return start == end
  rulebook.allows(deed, who, start) and arrives(deeds[1..], who, deed.outcome(who, start), end)
}

// A plan can be built up at its end, as the planner does it.
pub proof fn one_more_step(
  deeds: [Deed],
  last: Deed,
  desire: Desire,
  who: Singer,
  start: World,
  end: World,
) {
  require arrives(deeds, who, start, end) and rulebook.allows(last, who, end)

  spec next = last.outcome(who, end)
  claim arrives(deeds + [last], who, start, next)
  claim would_win(desire, who, deeds + [last], start) == rulebook.is_won(desire, who, next)

  if deeds.first() is some(deed) {
    one_more_step(deeds[1..], last, desire, who, deed.outcome(who, start), end)
  }
}

// This is a loop, since a recursion can't be proved never to run out of stack.
fn leads_to(desire: Desire, who: Singer, deeds: [Deed], start: World) -> Bool {
  claim result == would_win(desire, who, deeds, start)
  claim if result { is_within(deeds.size, desire, who, start) }

  var world = start
  for at, deed in deeds {
    // What's left of the plan wins from here just if the whole of it wins from the start.
    invariant would_win(desire, who, deeds[at..], world) == would_win(desire, who, deeds, start)
    invariant if is_within(deeds.size - at, desire, who, world) {
      is_within(deeds.size, desire, who, start)
    }

    if not deed.is_possible(who, world) { return false }
    world = deed.outcome(who, world)
  }

  world.has_won(who, desire)
}

// The desire is the character's own and isn't yet won, and the deed's requirements are met. The
// rest of the plan then wins the desire, and wouldn't if the deed were left out.
pub fn Scheme.is_sound(self, world: World) -> Bool {
  claim result
    == (world.roles[Int(@who)].desires.has(@desire)
      and not rulebook.is_won(@desire, @who, world)
      and rulebook.allows(@deed, @who, world)
      and would_win(@desire, @who, @later, @deed.outcome(@who, world))
      and not would_win(@desire, @who, @later, world))

  // A shortest plan always passes.
  claim if world.wants(@who, @desire)
      and would_win(@desire, @who, [@deed] + @later, world)
      and not is_within(@later.size, @desire, @who, world) {
    result
  }

  claim never panics
  claim terminates

  world.wants(@who, @desire)
    and not world.has_won(@who, @desire)
    and @deed.is_possible(@who, world)
    and leads_to(@desire, @who, @later, @deed.outcome(@who, world))
    and not leads_to(@desire, @who, @later, world)
}

const coup = Scheme {
  who: :coltello,
  desire: :throne,
  deed: :rally,
  later: [:fetch(:sword), :usurp(:mestolo)],
}

test "a scheme has to be one's own, possible, complete and free of idle first steps" {
  world = World.opening()
  expect coup.is_sound(world)
  expect not Scheme { ..coup, who: :zuppo }.is_sound(world)
  expect not Scheme { ..coup, deed: :usurp(:mestolo), later: [] }.is_sound(world)
  expect not Scheme { ..coup, later: [:fetch(:sword)] }.is_sound(world)
  expect not Scheme { ..coup, later: [:usurp(:mestolo)] }.is_sound(world)
  expect not Scheme { ..coup, deed: :fetch(:honey), later: coup.steps() }.is_sound(world)
}
