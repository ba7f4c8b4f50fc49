// The rules' own terms, in English.
import ../rules/cast { Desire, Excuse, Singer }
import ../rules/critic { Wish }
import ../rules/deeds { Deed }
import ../rules/finale { Besides, Ending }
import ../rules/prompts { Prompt }
import ../rules/world { World }

pub fn capitalized(words: Str) -> Text { words.first_bytes(1).upper_ascii() + words[1..] }

// This follows "wants".
pub table desire(wanted: Desire) -> Text {
  :love(other)    => "to marry {other.title}"
  :revenge(other) => "revenge on {other.title}"
  :throne         => "the throne"
}

pub fn desires(wanted: [Desire]) -> Text { wanted.map(desire).join(", and ") }

// A marriage that isn't for love needs a word of explanation.
pub table step(deed: Deed, wanted: Desire) -> Text {
  :wed(other) | :revenge(enemy) => "Marry {other.title}, to spite {enemy.title}"
  :wed(other) | :throne         => "Marry {other.title}, for the crown"
  _           | _               => command(deed)
}

table command(deed: Deed) -> Text {
  :fetch(prop)        => "Fetch {prop.title}"
  :steal(prop, other) => "Steal {prop.title} from {other.title}"
  :serenade(other)    => "Serenade {other.title}"
  :bewitch(other)     => "Bewitch {other.title}"
  :kneel(other)       => "Kneel to {other.title}"
  :wed(other)         => "Marry {other.title}"
  :insult(other)      => "Insult {other.title}"
  :duel(other)        => "Duel with {other.title}"
  :poison(other)      => "Poison {other.title}"
  :denounce(other)    => "Denounce {other.title}"
  :haunt(other)       => "Haunt {other.title}"
  :rescue(other)      => "Rescue {other.title}"
  :escape             => "Escape from jail"
  :rally              => "Rally the peas"
  :crown              => "Take the crown"
  :usurp(other)       => "Overthrow {other.title}"
}

// What a prompt has to offer its singer.
pub table offer(prompt: Prompt) -> Text {
  :whisper(_, :love(other))    => "Love for {other.title}"
  :whisper(_, :revenge(other)) => "Revenge on {other.title}"
  :whisper(_, :throne)         => "The throne"
  :slip(_, prop)               => capitalized(prop.title)
}

pub table excuse_name(excuse: Excuse) -> Str {
  :exile       => "Exile"
  :enchantment => "Enchantment"
  :death       => "A supposed death"
}

pub table excused(excuse: Excuse) -> Str {
  :exile       => "exiled"
  :enchantment => "enchanted"
  :death       => "presumed dead"
}

// What an excuse has in store for the singer's return.
pub table foreboding(excuse: Excuse, who: Singer) -> Text {
  :exile       | _ => "If {who.title} returns, {who.they}'ll want the throne."
  :enchantment | _ => "If {who.title} returns, {who.they}'ll love the first one {who.they} meets: most likely whoever had the last scene."
  :death       | _ => "If {who.title} returns, {who.they}'ll want revenge on a rival."
}

// What a character is still after. This follows the character's name.
pub fn standing(who: Singer, world: World) -> Text {
  if world.role(who).excuse is some(excuse) { return "is {excused(excuse)} (in the dishwasher)." }
  unmet = world.unmet_desires(who)
  if unmet.is_empty() { "wants nothing more, for now." } else { "wants {desires(unmet)}." }
}

// Why a character has no scheme to offer.
pub fn idleness(who: Singer, world: World) -> Text {
  is_stuck = not world.is_borrowed(who) and not world.unmet_desires(who).is_empty()
  standing(who, world) + (if is_stuck { " But {who.they} sees no way." } else { "" })
}

// This follows the character's name.
pub fn fate(ending: Ending) -> Text {
  match ending.fate {
    :missing(excuse, besides) =>
      "is {absence(excuse, besides)}, and will be out when the cycle ends."
    :ghost => "is dead, and takes a bow regardless."
    :jailed => "languishes in the toast rack."
    :crowned => "reigns over the drawer."
    :married(spouse) => "is married to {spouse.title}."
    :avenged(enemy) => "has had {ending.who.their} revenge on {enemy.title}."
    :forestalled(enemy, doer) => "wanted revenge on {enemy.title}, and {doer.title} has seen to it."
    :thwarted(wanted) => "still wants {desire(wanted)}."
    :untroubled => "wants nothing but a good polish."
  }
}

table absence(excuse: Excuse, besides: Besides) -> Text {
  _ | :nothing => "still {excused(excuse)}"
  _ | :ghost   => "dead, as well as {excused(excuse)}"
  _ | :monarch => "still {excused(excuse)}, reigns regardless"
}

pub table wish(wished: Wish) -> Text {
  :crowned(who)        => "{who.title} wearing the crown"
  :married(one, other) => "{one.title} married to {other.title}"
  :dead(who)           => "{who.title}'s ghost on stage"
  :jailed(who)         => "{who.title} in jail"
  :haunted(who)        => "{who.title} haunted"
  :empty_throne        => "An empty throne"
  :no_ghosts           => "No ghosts on stage"
}

pub table review(stars: Int) -> Str {
  0    => "I have had more moving evenings at the back of the cupboard."
  1    => "Underseasoned, though one moment made me sneeze with feeling."
  2    => "A stirring affair, and only a pinch short of greatness."
  else => "Sterling! I wept until I clogged."
}

pub table prompting(prompts_given: Int) -> Text? {
  0    => none
  1    => "With one prompt"
  2    => "With two prompts"
  else => "With three prompts"
}

expect capitalized("the honey") == "The honey"
