// The prompter's own hand in the plot: what can be whispered or slipped, and what it does.
import json { Json }
import ./cast { Desire, Prop, Singer }
import ./consequences
import ./rulebook
import ./world { World }

pub type Prompt = whisper(Singer, Desire) | slip(Singer, Prop)

pub Prompt is Json

const passions: List<Desire> = Singer.all.map(other => Desire.love(other))
  + Singer.all.map(other => Desire.revenge(other))
  + [Desire.throne]

// Every prompt that can be put into words, whether or not it's ever possible.
pub fn all() -> List<Prompt> {
  claim every prompt: Prompt { result.has(prompt) }

  prove every prompt: Prompt { all_to(prompt.singer()).has(prompt) }
  Singer.all.flat_map(all_to)
}

fn all_to(who: Singer) -> List<Prompt> {
  passions.map(desire => Prompt.whisper(who, desire)) + Prop.all.map(prop => Prompt.slip(who, prop))
}

pub fn Prompt.singer(self) -> Singer {
  match self {
    :whisper(who, _) | :slip(who, _) => who
  }
}

pub fn Prompt.is_possible(self, world: World) -> Bool {
  claim result == rulebook.allows_prompt(self, world)

  match self {
    :whisper(who, desire) => world.is_here_alive(who)
      and not (desire.object() is some(other) and (other == who or not world.is_here_alive(other)))
      and world.role(who).desires.first() != desire
      and not world.has_won(who, desire)
    :slip(who, prop) => world.is_here(who, :free) and world.holder(prop) is none
  }
}

// How things stand once the prompt is given.
pub fn Prompt.outcome(self, before: World) -> World {
  claim if @is_possible(before) { consequences.follow_prompt(self, before, result) }
  claim if @is_possible(before) and before.makes_sense() { result.makes_sense() }

  var world = copy before
  match self {
    :whisper(who, desire) => world.kindle(who, desire)
    :slip(who, prop) => world.holders[Int(prop)] = who
  }

  world
}
