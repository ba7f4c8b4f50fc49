import ../rules/opera
import ../rules/season { Night }
import ./phrases

fn verb_of(deed: Deed) -> Text { phrases.step(deed, :throne).cut(' ').0 }

test "Help warns of every deed that makes an enemy" (night: Night, seed: Int) {
  set_time_limit(120s)
  for scene in opera.random_opera(night, seed).scenes {
    :deed(scheme) = scene.event else continue
    entry = Entry.all.first_where(it => verb_of(it.deed) == verb_of(scheme.deed))
      else panic("Help leaves out a deed")
    for who in Singer.all {
      if scene.before.wants(who, :revenge(scheme.who)) { continue }
      if scene.after.wants(who, :revenge(scheme.who)) {
        expect entry.effect.contains("hate") or entry.effect.contains("revenge")
      }
    }
  }
}
