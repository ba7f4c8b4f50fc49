import ../rules/opera
import ../rules/season { Night }

test "an ending tells of a revenge just when it should, and names who took it" (
  night: Night,
  seed: Int,
) {
  set_time_limit(120s)
  evening = opera.random_opera(night, seed)
  var culprits = Map<Singer, Singer>()
  for scene in evening.scenes {
    if scene.event is :deed(scheme)
        and scheme.deed is :duel(victim) | :poison(victim) | :denounce(victim) {
      culprits[victim] = scheme.who
    }

    culprits.retain((fallen, _) => scene.after.role(fallen).condition != :free)
  }

  world = evening.latest().after
  for ending in finale.endings(evening) {
    who = ending.who
    var expected: Text? = none
    if world.is_here(who, :free) and world.monarch != who and world.spouse(who) is none {
      for enemy, doer in culprits {
        if not world.wants(who, :revenge(enemy)) { continue }
        expected = if doer == who {
          "has had {who.their} revenge on {enemy.title}."
        } else {
          "wanted revenge on {enemy.title}, and {doer.title} has seen to it."
        }
      }
    }

    if expected is some(words) {
      expect fate(ending) == words
    } else {
      expect ending.fate is not :avenged(_) | :forestalled(_, _)
    }
  }
}

test "the list says 'is dead' of just the ghosts, and 'reigns' of just the monarch" (
  night: Night,
  seed: Int,
) {
  set_time_limit(120s)
  evening = opera.random_opera(night, seed)
  world = evening.latest().after
  for ending in finale.endings(evening) {
    expect fate(ending).contains("is dead") == (world.role(ending.who).condition == :ghost)
    expect fate(ending).contains("reigns") == (world.monarch == ending.who)
  }
}
