// What a scene has changed. It's found by comparing two worlds, so it can't drift from the rules.
import ../rules/absences
import ../rules/cast { Prop, Singer }
import ../rules/scene { Scene }
import ../rules/world { World, displaces }

pub fn of(scene: Scene) -> List<Text> {
  before = scene.before
  after = scene.after
  var news = List<Text>()
  for who in Singer.all {
    if of_condition(who, before, after) is some(change) { news.push(change) }
    if before.role(who).haunting is some(victim) and after.role(who).haunting != victim {
      news.push("{who.title} no longer haunts {victim.title}.")
    }
  }

  news.append(Singer.all.filter_map(who => of_marriage(who, before, after)))
  if after.monarch != before.monarch {
    news.push(after.monarch.map(who => "{who.title} wears the crown.") else "The throne is empty.")
  }

  if after.favorite is some(who) and before.favorite != who {
    news.push("The peas back {who.title}.")
  }

  if before.favorite is some(who) and after.favorite is none {
    news.push("The peas no longer back {who.title}.")
  }

  for prop in Prop.all {
    if after.holder(prop) is some(who) and before.holder(prop) != who {
      news.push("{who.title} has {prop.title}.")
    }
  }

  news.append(Singer.all.filter_map(who => of_new_desire(who, scene)))
  news + Singer.all.filter_map(who => of_lost_desire(who, before, after))
}

fn of_condition(who: Singer, before: World, after: World) -> Text? {
  (was, now) = (before.role(who).condition, after.role(who).condition)
  if was == now { return none }
  match now {
    :ghost => "{who.title} is a ghost."
    :jailed => "{who.title} is in jail."
    :free => if was == :ghost {
      "{who.title} is alive again."
    } else {
      "{who.title} is out of jail."
    }
  }
}

// A couple is reported under whichever of the two comes first in the cast.
fn of_marriage(who: Singer, before: World, after: World) -> Text? {
  if before.spouse(who) == after.spouse(who) { return none }
  other = after.spouse(who) else try before.spouse(who)
  if Int(other) < Int(who) { return none }
  state = if after.spouse(who) is none { "no longer married" } else { "married" }
  "{who.title} and {other.title} are {state}."
}

// A desire that's been pushed out by a new one goes without saying, and so do those of the dead.
fn of_lost_desire(who: Singer, before: World, after: World) -> Text? {
  if after.role(who).condition == :ghost { return none }
  now = after.role(who).desires
  match try before.role(who).desires
      .first_where(older => not now.any(newer => displaces(newer, older))) {
    :love(other) => "{who.title} no longer loves {other.title}."
    :revenge(other) => "{who.title} forgives {other.title}."
    :throne => none
  }
}

fn of_new_desire(who: Singer, scene: Scene) -> Text? {
  was = scene.before.role(who).desires
  now = scene.after.role(who).desires
  newest = try now.first()

  // If the desires haven't merely thinned out, then the first of them has just been kindled.
  is_kindled = now != was.filter(desire => now.has(desire))
  if not is_kindled and not brings_love_or_revenge(who, scene) { return none }
  again = if was.has(newest) { " all over again" } else { "" }
  match newest {
    :love(other) => "{who.title} falls for {other.title}{again}."
    :revenge(other) if scene.after.is_borrowed(who) =>
      "In the dishwasher, {who.title} silently swears revenge on {other.title}{again}."
    :revenge(other) => "{who.title} swears revenge on {other.title}{again}."
    :throne if scene.after.has_won(who, :throne) => "{who.title} vows to keep the throne."
    :throne => "{who.title} sets {who.their} heart on the throne."
  }
}

// An excuse or a return can bring the desire that was newest already, which leaves no trace in the
// world.
fn brings_love_or_revenge(who: Singer, scene: Scene) -> Bool {
  match scene.event {
    :explanation(absentee, excuse) =>
      excuse != :exile and absences.reaction(absentee, excuse, scene.before)?.who == who
    :homecoming(singer, some(_)) => singer == who and scene.before.role(who).excuse != :exile
    else => false
  }
}
