// Where everyone stands in a scene, and how they look about it.
import ../rules/absences
import ../rules/cast { Desire, Singer }
import ../rules/deeds { Deed }
import ../rules/scene { Scene }
import ../rules/world { World }
import ./face { Mood }

pub data Mark { key who: Singer, x: Int, y: Int, scale: F64, tilt: Int = 0, gaze: Int, mood: Mood }

data Lead { who: Singer, mood: Mood, tilt: Int = 0 }

const center = 480

// Bystanders fill these places in turn.
const upstage = [240, 720, 142, 818, 335, 625]

// A mark for each singer in the drawer, and for one who's just being lifted out of it.
pub fn marks(scene: Scene) -> List<Mark> {
  world = scene.after
  visible = Singer.all.filter(who => not world.is_borrowed(who) or scene.event.borrows(who))
  if scene.event is :finale | :intermezzo { return visible.map(who => in_line(who, world)) }
  leading = leads(scene)
  bystanders = visible.filter(who => not leading.any(lead => lead.who == who))
  visible.map(who => {
    if leading.find_where(lead => lead.who == who) is some(place) {
      return downstage(leading, place, scene)
    }

    x = upstage[bystanders.find(who) else panic("a singer has no place")]
    mood = if is_shocking(scene) { Mood.shocked } else { resting_mood(who, world) }
    Mark { who, x, y: 388, scale: 0.8, gaze: toward_center(x), mood }
  })
}

pub fn place_in_line(who: Singer) -> Int { 165 + Int(who) * 126 }

fn in_line(who: Singer, world: World) -> Mark {
  Mark { who, x: place_in_line(who), y: 416, scale: 1.05, gaze: 0, mood: resting_mood(who, world) }
}

fn downstage(leading: [Lead], place: Size, scene: Scene) -> Mark {
  Lead { who, mood, tilt } = leading[place]
  if scene.event.borrows(who) {
    return Mark { who, x: 545, y: 305, scale: 1.2, tilt, gaze: 1, mood }
  }

  // An explanation leaves room for the absentee's stand-in, and a prompt for the prompter's box.
  is_alone = leading.size == 1 and scene.event is not :prompt(_)
  offset = if scene.event is :explanation(_, _) { 135 } else if is_alone { 0 } else { 92 }
  x = if place == 0 { center - offset } else { center + offset }
  Mark { who, x, y: 436, scale: 1.25, tilt, gaze: toward_center(x), mood }
}

fn toward_center(x: Int) -> Int { (center - x).clamp(-1, 1) }

fn leads(scene: Scene) -> List<Lead> {
  match scene.event {
    :overture => [
      Lead { who: :dolcina, mood: :smitten, tilt: 4 },
      Lead { who: :zuppo, mood: :happy, tilt: -4 },
    ]
    :borrowing(errand) => lead(absences.dearest(errand.singer, scene.after), :shocked)
      + [Lead { who: errand.singer, mood: :shocked, tilt: -16 }]
    :explanation(who, excuse) => {
      passion = absences.reaction(who, excuse, scene.before) else return []
      lead(passion.who, mood_for(passion.desire)) + lead(passion.desire.object(), :shocked)
    }
    :deed(scheme) => deed_leads(scheme.who, scheme.deed)
    :prompt(:whisper(who, desire)) => [Lead { who, mood: mood_for(desire), tilt: 12 }]
    :prompt(:slip(who, _)) => [Lead { who, mood: :sly, tilt: 10 }]
    :homecoming(who, greeter) => lead(who, resting_mood(who, scene.after)) + lead(greeter, :shocked)
    :intermezzo | :finale => []
  }
}

fn lead(singer: Singer?, mood: Mood) -> List<Lead> { [Lead { who: singer else return [], mood }] }

fn deed_leads(who: Singer, deed: Deed) -> List<Lead> {
  (mood, tilt, other_mood, other_tilt) = acting(deed)
  doer = Lead { who, mood, tilt }
  other = deed.target() else return [doer]
  [doer, Lead { who: other, mood: other_mood, tilt: other_tilt }]
}

// The doer's mood and tilt, and then the target's.
table acting(deed: Deed) -> (Mood, Int, Mood, Int) {
  :fetch(_) or :steal(_, _)          => (:sly, 3, :calm, 0)
  :serenade(_)                       => (:happy, -6, :smitten, -5)
  :bewitch(_)                        => (:sly, 5, :smitten, 7)
  :kneel(_)                          => (:sad, 22, :calm, 3)
  :wed(_) or :rescue(_)              => (:happy, 6, :happy, -6)
  :insult(_)                         => (:sly, 7, :angry, 5)
  :duel(_) or :haunt(_) or :usurp(_) => (:angry, 8, :shocked, 11)
  :poison(_)                         => (:sly, 3, :shocked, 14)
  :denounce(_)                       => (:angry, 4, :sad, 0)
  :escape or :rally or :crown        => (:happy, 0, :calm, 0)
}

fn is_shocking(scene: Scene) -> Bool {
  match scene.event {
    :borrowing(_) | :homecoming(_, _) => true
    :deed(scheme) => scheme.deed is :duel(_) | :poison(_) | :haunt(_) | :usurp(_)
    else => false
  }
}

pub table mood_for(desire: Desire) -> Mood {
  :love(_)    => :smitten
  :revenge(_) => :angry
  :throne     => :sly
}

pub fn resting_mood(who: Singer, world: World) -> Mood {
  if world.is_borrowed(who) { return :shocked }
  if world.is_here(who, :jailed) { return :sad }
  mood_for(world.unmet_desires(who).first() else return :happy)
}
