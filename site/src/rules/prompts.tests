import ./deeds { Deed }
import ./ticket { world_after }

fn possible(world: World) -> List<Prompt> { all().filter(prompt => prompt.is_possible(world)) }

fn names(prompt: Prompt, who: Singer) -> Bool {
  prompt.singer() == who or (prompt is :whisper(_, desire) and desire.object() == who)
}

test "a singer can't be whispered their newest desire, or one that's won" {
  world = world_after("monday-ox")
  expect passions.filter(desire => Prompt.whisper(:mestolo, desire).is_possible(world)) == [
    :love(:dolcina),
    :love(:coltello),
    :love(:meringa),
    :revenge(:dolcina),
    :revenge(:coltello),
    :revenge(:forchetta),
    :revenge(:meringa),
  ]
  expect not Prompt.whisper(:coltello, :throne).is_possible(world)
  expect Prompt.whisper(:coltello, :love(:dolcina)).is_possible(world)
}

test "a borrowed singer or a ghost can't be prompted, loved or hated" {
  offered = possible(world_after("monday-oxff"))
  expect Singer.all.filter(who => offered.any(prompt => names(prompt, who)))
    == [:dolcina, :mestolo, :forchetta, :meringa]
}

test "a prisoner can be whispered to and loved, but not slipped a prop or hated" {
  world = world_after("friday-oidfoifo")
  expect world.is_here(:coltello, :jailed)
  offered = possible(world)
  expect offered.has(:whisper(:coltello, :love(:dolcina)))
  expect offered.has(:whisper(:dolcina, :love(:coltello)))
  expect not offered.any(prompt => prompt is :slip(:coltello, _) | :whisper(_, :revenge(:coltello)))
}

test "a slipped prop is as good as fetched, and can't be slipped again" {
  before = world_after("monday-ox")
  after = Prompt.slip(:forchetta, :vinegar).outcome(before)
  expect after == Deed.fetch(:vinegar).outcome(:forchetta, before)
  expect Prop.all.filter(prop => possible(after).any(it => it == :slip(it.singer(), prop)))
    == [:sword, :honey, :letter, :cloak]
}

test "a whisper comes first, pushes out what it clashes with, and ends no marriage" {
  married = Deed.wed(:zuppo).outcome(:dolcina, World.opening())
  desire = each(Desire.throne, Desire.love(:meringa), Desire.revenge(:zuppo))
  var expected = copy married
  expected.role(:dolcina).desires = if desire == :throne {
    [:throne, :love(:zuppo)]
  } else {
    [desire]
  }

  expect Prompt.whisper(:dolcina, desire).is_possible(married)
  expect Prompt.whisper(:dolcina, desire).outcome(married) == expected
}
