// Who sings what in each scene. The stage, the sound and the libretto all take their words from
// here.
import ../rules/absences
import ../rules/cast { Excuse, Singer }
import ../rules/finale { Ending }
import ../rules/opera { Opera }
import ../rules/scene { Scene }
import ../rules/scheme { Scheme }
import ../rules/world { World }
import ./lyrics { Toll }

pub type Voice = solo(Singer) | chorus

pub data Verse { voice: Voice, couplet: Text }

// A turn to sing, with the couplets that would suit it. If they stand in for others, then one of
// those is spent too, as if it had been sung.
data Part { voice: Voice, couplets: List<Text>, stands_in_for: List<Text> = [] }

// The verses of each scene of the opera.
pub fn verses(opera: Opera) -> List<List<Verse>> {
  claim result.size == opera.scenes.size
  claim every i in 0..result.size {
    every verse in result[i] { can_sing(verse.voice, opera.scenes[i].after) }
  }

  claim every i in 0..result.size {
    every verse in result[i] { is_fitting_vow(verse.voice, verse.couplet, opera.scenes[i]) }
  }

  claim every i in 0..result.size {
    result[i].last() is some(verse) and is_true_moral(verse.couplet, opera.scenes[i])
  }

  // The finale has the farewell for each ending, in the list's order, and then just one more verse.
  claim every i in 0..result.size {
    if opera.scenes[i].event == :finale {
      result[i].size == 7 and every place, ending in finale.endings(opera) {
        result[i][place].couplet == lyrics.farewell(ending.who, ending.fate)
      }
    }
  }

  // No two of them have the same words.
  claim every i in 0..result.size {
    if opera.scenes[i].event == :finale {
      every later in 0..6 {
        every earlier in 0..later { result[i][earlier].couplet != result[i][later].couplet }
      }
    }
  }

  // Silence isn't had by leaving verses out. Each scene is sung, by just those whose scene it is.
  claim every i in 0..result.size {
    not result[i].is_empty() and result[i].map(verse => verse.voice) == voices(opera.scenes[i])
  }

  claim never panics
  claim terminates

  endings = if opera.is_over() { finale.endings(opera) } else { [] }
  proof lyrics.farewells_differ()
  var sung = List<List<Verse>>(), spent = List<Text>()
  for scene in opera.scenes { sung.push(sing(parts(scene, endings), edit spent)) }

  sung
}

spec fn voices(scene: Scene) -> [Voice] {
  match scene.event {
    :overture => [:solo(:dolcina), :solo(:zuppo)]
    :borrowing(errand) => [solo_or_chorus(absences.dearest(errand.singer, scene.after))]
    :explanation(who, excuse) => match absences.reaction(who, excuse, scene.before) {
      some(passion) => [:chorus, :solo(passion.who)]
      none => [:chorus]
    }
    :deed(scheme) => [:solo(scheme.who), solo_or_chorus(scheme.deed.target())]
    :prompt(:whisper(who, _) | :slip(who, _)) => [:solo(who)]
    :homecoming(who, some(greeter)) => [:solo(who), :solo(greeter)]
    :homecoming(who, none) => [:solo(who)]
    :intermezzo => [:chorus]
    :finale => Singer.all.map(who => if scene.after.is_borrowed(who) {
      Voice.chorus
    } else {
      Voice.solo(who)
    }) + [Voice.chorus]
  }
}

spec fn solo_or_chorus(singer: Singer?) -> Voice {
  if singer is some(who) { :solo(who) } else { :chorus }
}

spec fn can_sing(voice: Voice, world: World) -> Bool {
  not (voice is :solo(who) and world.is_borrowed(who))
}

// On hearing of an exile or coming home from one, whoever ends the scene with the throne sings of
// keeping it, and never of winning it. Anyone else sings of winning it.
spec fn is_fitting_vow(voice: Voice, couplet: Text, scene: Scene) -> Bool {
  :solo(who) = voice else return true
  has_throne =
    scene.after.monarch is some(ruler) and (ruler == who or scene.after.spouse(who) == ruler)
  if scene.event is :explanation(_, :exile) {
    lyrics.vows_to_keep.has(couplet) == has_throne
      and lyrics.laments(:exile).has(couplet) != has_throne
  } else if scene.event.returns(who) and scene.before.role(who).excuse == :exile {
    lyrics.entrances_to_keep.has(couplet) == has_throne
      and lyrics.entrances(:exile).has(couplet) != has_throne
  } else {
    true
  }
}

// The finale closes by singing that nobody is dead, or that several are, just when it's so.
spec fn is_true_moral(couplet: Text, scene: Scene) -> Bool {
  nobody_is_dead = every who: Singer { not is_dead(who, scene.after) }
  several_are_dead = any one: Singer {
    any other: Singer {
      one != other and is_dead(one, scene.after) and is_dead(other, scene.after)
    }
  }

  scene.event != :finale
    or ((couplet == lyrics.moral(:nobody)) == nobody_is_dead
      and (couplet == lyrics.moral(:several)) == several_are_dead)
}

spec fn is_dead(who: Singer, world: World) -> Bool { world.roles[Int(who)].condition == :ghost }

// From the scene in which a utensil is borrowed, it sings nothing until a scene returns it.
pub proof fn silent_until_returned(opera: Opera, who: Singer, taken: Size, now: Size) {
  require taken <= now < opera.scenes.size and opera.scenes[taken].event.borrows(who)
  require every i in taken..=now { not opera.scenes[i].event.returns(who) }
  claim opera.scenes[now].after.is_borrowed(who)
  claim every verse in verses(opera)[now] { verse.voice != :solo(who) }

  if taken < now { silent_until_returned(opera, who, taken, now - 1) }
}

// So long as anyone is left alive to hear of an exile, the absentee's dearest does sing a vow.
pub proof fn an_exile_gets_a_vow(opera: Opera, now: Size, exile: Singer, survivor: Singer) {
  require now < opera.scenes.size and opera.scenes[now].event == :explanation(exile, :exile)
  require opera.scenes[now].before.is_here_alive(survivor)
  claim absences.dearest(exile, opera.scenes[now].before) is some(dearest)
    and verses(opera)[now] is [_, vow]
    and vow.voice == :solo(dearest)
}

// Every couplet is chosen here. `spent` has one entry for each time that one has been used.
fn sing(turns: [Part], edit spent: List<Text>) -> List<Verse> {
  claim result.map(verse => verse.voice) == turns.map(part => part.voice)
  claim every i, verse in result { turns[i].couplets.has(verse.couplet) }

  var sung = List<Verse>()
  for part in turns {
    couplet = freshest(part.couplets, spent)
    sung.push(Verse { voice: part.voice, couplet })
    spent.push(couplet)
    if not part.stands_in_for.is_empty() { spent.push(freshest(part.stands_in_for, spent)) }
  }

  sung
}

// The first of those that have been spent least often.
fn freshest(couplets: [Text], spent: [Text]) -> Text {
  couplets.min_by(couplet => spent.count(other => other == couplet))
    else panic("a part has no words")
}

fn parts(scene: Scene, endings: [Ending]) -> List<Part> {
  proved require if scene.event == :finale { endings.map(ending => ending.who) == Singer.all }

  claim every part in result { can_sing(part.voice, scene.after) }
  claim every part in result {
    every couplet in part.couplets { is_fitting_vow(part.voice, couplet, scene) }
  }

  claim if result.last() is some(part) {
    every couplet in part.couplets { is_true_moral(couplet, scene) }
  }

  claim if scene.event == :finale {
    result.size == 7 and every place, ending in endings {
      result[place].couplets == [lyrics.farewell(ending.who, ending.fate)]
    }
  }

  claim every part in result { not part.couplets.is_empty() }
  claim if scene.is_timely() { result.map(part => part.voice) == voices(scene) }

  world = scene.after
  match scene.event {
    :overture => solo(:dolcina, [lyrics.overture_soprano], world)
      + solo(:zuppo, [lyrics.overture_tenor], world)
    :borrowing(errand) => match absences.dearest(errand.singer, world) {
      some(witness) => solo(witness, [lyrics.gasp(witness), lyrics.any_gasp], world)
      none => chorus([lyrics.any_gasp])
    }
    :explanation(who, excuse) => {
      dearest = absences.reaction(who, excuse, scene.before)?.who
      chorus(lyrics.proclamations(excuse)) + lament(dearest, excuse, world)
    }
    :deed(scheme) => deed_parts(scheme, world)
    :intermezzo => chorus([lyrics.intermezzo])
    :prompt(prompt) => solo(prompt.singer(), lyrics.asides(prompt), world)
    :homecoming(who, greeter) => {
      excuse = scene.before.role(who).excuse else return []
      entrance(who, excuse, world) + solo(greeter, lyrics.greetings(excuse), world)
    }
    :finale => endings.map(ending => farewell(ending, world)) + chorus([lyrics.moral(toll(world))])
  }
}

// An exile brings a passion for the throne, and whoever has it already sings of keeping it.
fn keeps_throne(who: Singer, excuse: Excuse, world: World) -> Bool {
  excuse == :exile and world.has_won(who, :throne)
}

// When the first links were shared, every exile's dearest vowed to win the throne, and those vows
// took turns. A vow to keep it still spends the one that it stands in for, so that in an old link,
// the next dearest sings the same vow to win it as they did then.
fn lament(dearest: Singer?, excuse: Excuse, world: World) -> List<Part> {
  if dearest is some(who) and keeps_throne(who, excuse, world) {
    solo(who, lyrics.vows_to_keep, world, stands_in_for: lyrics.laments(excuse))
  } else {
    solo(dearest, lyrics.laments(excuse), world)
  }
}

// Unlike a vow, an entrance to keep the throne spends no other. Links depend on that too.
fn entrance(who: Singer, excuse: Excuse, world: World) -> List<Part> {
  if keeps_throne(who, excuse, world) {
    solo(who, lyrics.entrances_to_keep, world)
  } else {
    solo(who, lyrics.entrances(excuse), world)
  }
}

fn deed_parts(scheme: Scheme, world: World) -> List<Part> {
  var calls = lyrics.calls(scheme.deed)
  if calls.is_empty() {
    calls.push(lyrics.ambition(scheme.who, scheme.desire))
    calls.extend(lyrics.reprises)
  }

  responses = lyrics.responses(scheme.deed)
  answer = if scheme.deed.target() is some(other) {
    solo(other, responses, world)
  } else {
    chorus(responses)
  }

  solo(scheme.who, calls, world) + answer
}

// A ghost counts whether it's in the drawer or in the dishwasher.
fn toll(world: World) -> Toll {
  match Singer.all.count(who => world.role(who).condition == :ghost) {
    0 => :nobody
    1 => :one
    else => :several
  }
}

// A borrowed utensil never sings, so the peas take its farewell.
fn farewell(ending: Ending, world: World) -> Part {
  voice = if world.is_borrowed(ending.who) { Voice.chorus } else { Voice.solo(ending.who) }
  Part { voice, couplets: [lyrics.farewell(ending.who, ending.fate)] }
}

// Every other solo is handed out here, and only to a singer who's in the drawer.
fn solo(
  singer: Singer?,
  couplets: List<Text>,
  world: World,
  stands_in_for: List<Text> = [],
) -> List<Part> {
  who = singer else return []
  if world.is_borrowed(who) { [] } else { [Part { voice: :solo(who), couplets, stands_in_for }] }
}

fn chorus(couplets: List<Text>) -> List<Part> { [Part { voice: :chorus, couplets }] }
