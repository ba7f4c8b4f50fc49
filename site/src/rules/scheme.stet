// What it means for a deed to be a step toward a desire.
import ./cast { Desire, Singer }
import ./deeds { Deed }
import ./world { World }

// `deed` is what the character would do now, and `later` is the rest of the plan.
pub data Scheme { key who: Singer, desire: Desire, deed: Deed, later: List<Deed> }

pub fn Scheme.steps(self) -> List<Deed> { [@deed] + @later }

// Whether each of these deeds is possible in its turn, and the desire is won after the last.
pub fn leads_to(desire: Desire, who: Singer, deeds: [Deed], world: World) -> Bool {
  deed = deeds.first() else return world.has_won(who, desire)
  deed.is_possible(who, world) and leads_to(desire, who, deeds[1..], deed.outcome(who, world))
}

// The desire is the character's own and isn't yet won, and the deed's requirements are met. The
// rest of the plan then wins the desire, and wouldn't if the deed were left out.
pub fn Scheme.is_sound(self, world: World) -> Bool {
  claim terminates

  world.wants(@who, @desire)
    and not world.has_won(@who, @desire)
    and @deed.is_possible(@who, world)
    and leads_to(@desire, @who, @later, @deed.outcome(@who, world))
    and not leads_to(@desire, @who, @later, world)
}

const coup = Scheme {
  who: :coltello,
  desire: :throne,
  deed: :rally,
  later: [:fetch(:sword), :usurp(:mestolo)],
}

test "a scheme has to be one's own, possible, complete and free of idle first steps" {
  world = World.opening()
  expect coup.is_sound(world)
  expect not Scheme { ..coup, who: :zuppo }.is_sound(world)
  expect not Scheme { ..coup, deed: :usurp(:mestolo), later: [] }.is_sound(world)
  expect not Scheme { ..coup, later: [:fetch(:sword)] }.is_sound(world)
  expect not Scheme { ..coup, later: [:usurp(:mestolo)] }.is_sound(world)
  expect not Scheme { ..coup, deed: :fetch(:honey), later: coup.steps() }.is_sound(world)
}
