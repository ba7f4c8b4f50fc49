// One evening's performance, which grows by a scene with each of the player's moves.
import json { Json }
import ./absences
import ./cast { Excuse, Singer }
import ./planner
import ./scene { Event, Scene }
import ./scheme { Scheme }
import ./season { Act, Cue, Night, running_order }
import ./world { World }

pub type Move = go_on | explain(Excuse) | follow(Singer)

pub Move is Json

pub const all_moves: List<Move> = [Move.go_on]
  + Excuse.all.map(excuse => Move.explain(excuse))
  + Singer.all.map(who => Move.follow(who))

pub type Opera { pub readonly night: Night, pub readonly scenes: List<Scene> }
  claim 1 <= @scenes.size <= running_order.size
  // Each scene is the one that the running order calls for.
  claim every i, scene in @scenes { answers(scene.event, running_order[i].cue, @night) }
  // Each scene begins where the one before it ended.
  claim every i in 1..@scenes.size { @scenes[i].before == @scenes[i - 1].after }
  // Whoever is dead or jailed has a deed to thank for it, and only ghosts haunt.
  claim every who: Singer {
    @latest().after.role(who).condition == :free
      or any scene in @scenes { scene.event is :deed(scheme) and scheme.deed.fells(who) }
  }
  claim @latest().after.only_ghosts_haunt()
  claim every scene in @scenes { scene.after.makes_sense() }
  // A singer is away just when the running order says so, and keeps the excuse that's given.
  claim every who: Singer {
    @latest().after.is_borrowed(who) == season.is_away(who, @night, @scenes.size)
  }
  claim every course in 0..4 {
    if season.is_between(:explanation(course), :homecoming(course), @scenes.size) {
      @latest().after.role(@night.errands[course].singer).excuse is not none
    }
  }
  claim every scene in @scenes { scene.is_timely() }

spec fn answers(event: Event, cue: Cue, night: Night) -> Bool {
  match cue {
    :overture => event == :overture
    :borrowing(course) => event == :borrowing(night.errands[course])
    :explanation(course) => event is :explanation(who, _) and who == night.errands[course].singer
    :scheme => event is :deed(_) | :intermezzo
    :homecoming(course) => event is :homecoming(who, _) and who == night.errands[course].singer
    :finale => event == :finale
  }
}

pub fn Opera.new(night: Night) -> Opera {
  Opera { night, scenes: [Scene(:overture, World.opening())] }
}

// Plays these moves from the overture, as far as the first that isn't allowed.
pub fn Opera.replay(night: Night, moves: [Move]) -> Opera {
  claim result.night == night and result.scenes.size <= moves.size + 1
  claim every i in 1..result.scenes.size { carries_out(result.scenes[i].event, moves[i - 1]) }
  claim if moves.get(result.scenes.size - 1) is some(refused) { not result.allows(refused) }

  var opera = Opera(night)
  for at, move in moves {
    invariant opera.night == night and opera.scenes.size == at + 1

    if not opera.play(move) { break }
  }

  opera
}

pub fn Opera.latest(self) -> read Scene { @scenes[@scenes.size - 1] }

// This is none once the finale has been sung.
pub fn Opera.next_cue(self) -> Cue? { running_order.get(@scenes.size)?.cue }

pub fn Opera.act(self) -> Act { running_order[@scenes.size - 1].act }

pub fn Opera.has_begun(self) -> Bool { @scenes.size > 1 }

pub fn Opera.is_over(self) -> Bool { @next_cue() is none }

// The moves that replay to this opera.
pub fn Opera.moves(self) -> List<Move> {
  claim result.size == @scenes.size - 1
  claim every i, move in result { carries_out(@scenes[i + 1].event, move) }

  @scenes[1..].map(scene => match scene.event {
    :explanation(_, excuse) => Move.explain(excuse)
    :deed(scheme) => Move.follow(scheme.who)
    else => Move.go_on
  })
}

// Returns false if the move isn't one that can be made now.
pub fn Opera.play(edit self, move: Move) -> Bool {
  claim if result { @scenes[..@scenes.size - 1] == old @scenes } else { identical(self, old self) }
  claim result == old @allows(move)
  claim if result { @night == old @night and carries_out(@latest().event, move) }
  claim if result and @latest().event is :deed(scheme) {
    planner.scheme_for(scheme.who, @latest().before) == scheme
  }

  claim never panics
  claim terminates

  event = @event_for(move) else return false
  proof season.errands_are_in_order(@night, @scenes.size)
  @scenes.push(Scene(event, @latest().after))
  true
}

// The player can give any excuse, or follow anyone who has a scheme. They can just go on only when
// there's nothing to choose.
spec fn Opera.allows(self, move: Move) -> Bool {
  cue = running_order.get(@scenes.size)?.cue else return false
  world = @latest().after
  match move {
    :explain(_) => cue is :explanation(_)
    :follow(who) => cue == :scheme and planner.scheme_for(who, world) is not none
    :go_on if cue == :scheme => every who: Singer { planner.scheme_for(who, world) is none }
    :go_on => cue is not :explanation(_)
  }
}

spec fn carries_out(event: Event, move: Move) -> Bool {
  match move {
    :explain(excuse) => event is :explanation(_, given) and given == excuse
    :follow(who) => event is :deed(scheme) and scheme.who == who
    :go_on => event is not :explanation(_, _) | :deed(_)
  }
}

// An evening has a next move until its finale, and none after it. Each move adds a scene, so every
// evening gets there.
pub proof fn goes_on_until_the_finale(opera: Opera) {
  spec has_ended = opera.latest().event == :finale
  claim has_ended
    or opera.allows(:go_on)
    or opera.allows(:explain(:exile))
    or any who: Singer { opera.allows(:follow(who)) }
  claim every move: Move { not (has_ended and opera.allows(move)) }
  claim has_ended == (opera.scenes.size == running_order.size)
  claim has_ended == opera.is_over()
}

fn Opera.event_for(self, move: Move) -> Event? {
  world = @latest().after
  match (try @next_cue(), move) {
    (:borrowing(course), :go_on) => :borrowing(@night.errands[course])
    (:explanation(course), :explain(excuse)) => :explanation(@night.errands[course].singer, excuse)
    (:scheme, :follow(who)) => :deed(try planner.scheme_for(who, world))
    (:scheme, :go_on) if planner.schemes(world).is_empty() => :intermezzo
    (:homecoming(course), :go_on) => {
      who = @night.errands[course].singer
      :homecoming(who, absences.greeter(who, @last_schemer(), world))
    }
    (:finale, :go_on) => :finale
    else => none
  }
}

// Whether a character has changed its mind since the last time that a scheme could be chosen.
pub fn Opera.is_new_plan(self, scheme: Scheme) -> Bool {
  scene = @scenes.last_where(it => it.event is :overture | :deed(_) | :intermezzo) else return true
  earlier = planner.scheme_for(scheme.who, scene.before) else return true
  earlier != scheme and (earlier.desire != scheme.desire or earlier.later != scheme.steps())
}

fn Opera.last_schemer(self) -> Singer? {
  for scene in reverse @scenes {
    if scene.event is :deed(scheme) { return scheme.who }
  }

  none
}
