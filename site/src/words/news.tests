import ../rules/absences
import ../rules/cast { Desire }
import ../rules/opera
import ../rules/prompts { Prompt }
import ../rules/scheme { Scheme }
import ../rules/season { Night }
import ../rules/world { Condition }

test "the news tells all that each scene changes" {
  evening = opera.directed(:monday, "death mestolo mestolo death dolcina")
  expect evening.scenes[1..].map(scene => of(scene).join(" ")) == [
    "",
    "Dolcina swears revenge on Coltello. Dolcina no longer loves Zuppo.",
    "Forchetta falls for Mestolo.",
    "Mestolo and Forchetta are married. Meringa swears revenge on Forchetta.",
    "",
    "Mestolo and Forchetta are no longer married. Forchetta wears the crown. "
      + "Forchetta swears revenge on Coltello all over again. "
      + "Forchetta no longer loves Mestolo. Meringa no longer loves Mestolo.",
    "Dolcina has the vinegar.",
  ]
}

test "a grudge that's dropped is reported as forgiven" {
  var before = World.opening()
  before.kindle(:coltello, :love(:forchetta))
  courtship = Scheme {
    who: :coltello,
    desire: :love(:forchetta),
    deed: :kneel(:forchetta),
    later: [:serenade(:forchetta), :wed(:forchetta)],
  }

  expect of(Scene(:deed(courtship), before)) == ["Forchetta forgives Coltello."]
}

test "a prompt's news is in the usual words" {
  (prompt, line) = each(
    (Prompt.whisper(:meringa, :revenge(:mestolo)), "Meringa swears revenge on Mestolo."),
    (Prompt.whisper(:coltello, :love(:dolcina)), "Coltello falls for Dolcina all over again."),
    (Prompt.whisper(:coltello, :love(:meringa)), "Coltello falls for Meringa."),
    (Prompt.whisper(:meringa, :throne), "Meringa sets her heart on the throne."),
    (Prompt.slip(:forchetta, :vinegar), "Forchetta has the vinegar."),
  )
  expect prompt.is_possible(World.opening())
  expect of(Scene(:prompt(prompt), World.opening())) == [line]
}

test "a returning exile vows to keep the throne, if his wife wears the crown" {
  before = copy opera.directed(:monday, "enchantment mestolo mestolo exile").latest().after
  expect before.monarch == :forchetta and before.spouse(:mestolo) == :forchetta
  expect of(Scene(:homecoming(:mestolo, :forchetta), before))
    == ["Mestolo vows to keep the throne."]
}

test "a new passion for the throne is a vow to keep it, in anyone who has it" (
  night: Night,
  seed: Int,
) {
  set_time_limit(120s)
  for scene in opera.random_opera(night, seed).scenes {
    var expected = List<Text>()
    for who in Singer.all {
      if not scene.event.returns(who) and scene.event is not :explanation(_, :exile) | :prompt(_) {
        continue
      }

      if scene.before.role(who).desires.first() == :throne { continue }
      if scene.after.role(who).desires.first() != :throne { continue }
      has_throne =
        scene.after.monarch is some(ruler) and (ruler == who or scene.after.spouse(ruler) == who)
      expected.push(
        if has_throne {
          "{who.title} vows to keep the throne."
        } else {
          "{who.title} sets {who.their} heart on the throne."
        }
      )
    }

    expect of(scene).filter(line => line.ends_with(" the throne.")) == expected
  }
}

// Whether a scene owes this love or revenge a sentence. An excuse, a return or a whisper always
// does, for the one that it brings. A deed does only if the desire is new, or has overtaken
// another.
fn is_newsworthy(who: Singer, desire: Desire, scene: Scene) -> Bool {
  match scene.event {
    :explanation(absentee, excuse) => absences.reaction(absentee, excuse, scene.before)
      == absences.Passion { who, desire }
    :homecoming(singer, some(greeter)) => singer == who and match scene.before.role(who).excuse {
      some(:enchantment) => desire == :love(greeter)
      some(:death) => desire == :revenge(greeter)
      else => false
    }
    :prompt(prompt) => prompt == :whisper(who, desire)
    :deed(_) => scene.after.role(who).desires.first() == desire
      and scene.before.role(who).desires.first_where(older => scene.after.wants(who, older))
        != desire
    else => false
  }
}

fn passions_due(scene: Scene) -> List<Text> {
  var due = List<Text>()
  for who in Singer.all {
    is_away = scene.before.is_borrowed(who) and not scene.event.returns(who)
    subject: Text = if is_away { "In the dishwasher, {who.title} silently" } else { who.title }
    for other in who.neighbors() {
      for (desire, verb) in [
        (Desire.love(other), "falls for"),
        (Desire.revenge(other), "swears revenge on"),
      ] {
        if not is_newsworthy(who, desire, scene) { continue }
        ending = if scene.before.wants(who, desire) { " all over again." } else { "." }
        due.push("{subject} {verb} {other.title}{ending}")
      }
    }
  }

  due
}

test "the news tells of each love and revenge that a scene brings, and which are old or silent" (
  night: Night,
  seed: Int,
) {
  set_time_limit(120s)
  for scene in opera.random_opera(night, seed).scenes {
    told = of(scene).filter(line => line.contains(" falls for ") or line.contains(" revenge "))
    expect told == passions_due(scene)
  }
}

// What someone knows who has seen the overture, and after that has only read the news. A
// haunting's start is the exception, since that's the title of its scene.
data Reader {
  monarch: Singer? = :mestolo,
  favorite: Singer? = none,
  conditions: [Condition; 6] = [:free; 6],
  spouses: [Singer?; 6] = [none; 6],
  hauntings: [Singer?; 6] = [none; 6],
}

fn Reader.learn(edit self, line: Str) {
  if line == "The throne is empty." { @monarch = none }
  for i, who in Singer.all {
    if line == "{who.title} wears the crown." { @monarch = who }
    if line == "The peas back {who.title}." { @favorite = who }
    if line == "The peas no longer back {who.title}." and @favorite == who { @favorite = none }
    if line == "{who.title} is a ghost." { @conditions[i] = :ghost }
    if line == "{who.title} is in jail." { @conditions[i] = :jailed }
    if line == "{who.title} is alive again." { @conditions[i] = :free }
    if line == "{who.title} is out of jail." { @conditions[i] = :free }
    for other in who.neighbors() {
      if not line.contains(who.title) or not line.contains(other.title) { continue }
      if line == "{who.title} no longer haunts {other.title}." and @hauntings[i] == other {
        @hauntings[i] = none
      }

      if line.ends_with(" are married.") { @spouses[i] = other }
      if line.ends_with(" are no longer married.") { @spouses[i] = none }
    }
  }
}

test "the news is enough to know who reigns, has the peas, or is dead, jailed, married or haunted" (
  night: Night,
  seed: Int,
) {
  set_time_limit(120s)
  var reader = Reader {}
  for scene in opera.random_opera(night, seed).scenes {
    if scene.event is :deed(scheme) and scheme.deed is :haunt(victim) {
      reader.hauntings[Int(scheme.who)] = victim
    }

    for line in of(scene) { reader.learn(line) }
    expect reader.monarch == scene.after.monarch
    expect reader.favorite == scene.after.favorite
    for i, role in scene.after.roles {
      expect (reader.conditions[i], reader.spouses[i]) == (role.condition, role.spouse)
      expect reader.hauntings[i] == role.haunting
    }
  }
}

test "a haunting ends just when its ghost returns, and that's told straight after the revival" (
  night: Night,
  seed: Int,
) {
  set_time_limit(120s)
  for scene in opera.random_opera(night, seed).scenes {
    told = of(scene).join(" ")
    for who in Singer.all {
      victim = scene.before.role(who).haunting else {
        expect not told.contains("{who.title} no longer haunts")
        continue
      }

      expect (scene.after.role(who).haunting != victim) == scene.event.returns(who)
      expect told.contains(
        "{who.title} is alive again. {who.title} no longer haunts {victim.title}."
      ) == scene.event.returns(who)
    }
  }
}
