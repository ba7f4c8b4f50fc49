// The repertoire, for the program notes. Each deed's requirements are read from the rules.
import ../rules/cast { Singer }
import ../rules/deeds { Deed, Need }

// Any two singers will do, since they're called "you" and "they".
const you = Singer.zuppo
const them = Singer.dolcina

pub table Entry | title: Str       | deed: Deed           | effect: Str {
  fetch         | "Fetch a prop"   | :fetch(:sword)       | "It's yours until it's used or stolen, or you're borrowed, jailed or killed."
  steal         | "Steal a prop"   | :steal(:sword, them) | "It's yours instead."
  serenade      | "Serenade"       | :serenade(them)      | "They love you."
  bewitch       | "Bewitch"        | :bewitch(them)       | "They love you, and leave any other spouse, who hates you."
  kneel         | "Kneel"          | :kneel(them)         | "They forgive you."
  wed           | "Marry"          | :wed(them)           | "Rivals swear revenge. A monarch's spouse shares the throne."
  insult        | "Insult"         | :insult(them)        | "They hate you."
  duel          | "Duel"           | :duel(them)          | "They're a ghost. They hate you, and so do their admirers."
  poison        | "Poison"         | :poison(them)        | "They're a ghost. They hate you, and so do their admirers."
  denounce      | "Denounce"       | :denounce(them)      | "They're jailed in the toast rack, and hate you."
  haunt         | "Haunt"          | :haunt(them)         | "You're avenged, and they lose any crown. A haunting lasts while its ghost is in the dishwasher, and ends when the ghost returns alive."
  rescue        | "Rescue"         | :rescue(them)        | "They're free."
  escape        | "Escape"         | :escape              | "You're free."
  rally         | "Rally the peas" | :rally               | "They back you until the next speech, or your death, real or supposed."
  crown         | "Take the crown" | :crown               | "You reign."
  usurp         | "Overthrow"      | :usurp(them)         | "You reign, and they hate you."
}

pub fn Entry.requirements(self) -> Text {
  "If {@deed.needs(you).filter_map(clause).join(", and ")}:"
}

// This is none for what goes without saying.
table clause(need: Need) -> Text? {
  :here(_, :free) or :alive(_) => none
  :here(who, :jailed)          => "{subject(who)}'re in jail"
  :here(who, :ghost)           => "{subject(who)}'re a ghost"
  :unclaimed(_)                => "nobody has it"
  :holds(who, prop)            => if who == you { "you have {prop.title}" } else { "they have it" }
  :heart_free(who)             => "{subject(who)} love nobody"
  :loves(who, other)           => "{subject(who)} love {object(other)}"
  :no_love(who, other)         => "{subject(who)} don't love {object(other)}"
  :hates(who, other)           => "{subject(who)} hate {object(other)}"
  :no_grudge(who, other)       => "{subject(who)} don't hate {object(other)}"
  :unmarried(who)              => "{subject(who)}'re single"
  :chorus(who)                 => "the peas back {object(who)}"
  :no_chorus(who)              => "the peas don't back {object(who)}"
  :reigns(who)                 => "{subject(who)} reign"
  :empty_throne                => "the throne is empty"
  :judge_for(who)              => "a monarch is there to judge {object(who)}"
}

fn subject(who: Singer) -> Str {
  if who == you { "you" } else { "they" }
}

fn object(who: Singer) -> Str {
  if who == you { "you" } else { "them" }
}

expect Entry.rescue.requirements() == "If you have the napkin, and they're in jail:"
