// One evening's performance, which grows by a scene with each of the player's moves.
import json { Json }
import ./absences
import ./cast { Excuse, Singer }
import ./planner
import ./prompts { Prompt }
import ./rulebook
import ./scene { Event, Scene }
import ./scheme { Scheme }
import ./season { Act, Cue, Night, Slot, running_order }
import ./world { World }

pub type Move = go_on | explain(Excuse) | follow(Singer) | prompt(Prompt)

pub Move is Json

pub const all_moves: List<Move> = [Move.go_on]
  + Excuse.all.map(excuse => Move.explain(excuse))
  + Singer.all.map(who => Move.follow(who))
  + prompts.all().map(prompt => Move.prompt(prompt))

pub type Opera { pub readonly night: Night, pub readonly scenes: List<Scene> }
  claim 1 <= @cues_played() <= running_order.size
  // Each scene is the one that the running order calls for, or a prompt before a scheme.
  claim every i, scene in @scenes {
    running_order.get(cues_in(@scenes[..i])) is some(slot)
      and answers(scene.event, slot.cue, @night)
  }
  // No act has more than one prompt.
  claim every later in 0..@scenes.size {
    every earlier in 0..later {
      prompted_act(@scenes, later) is none
        or prompted_act(@scenes, later) != prompted_act(@scenes, earlier)
    }
  }
  // Each scene begins where the one before it ended.
  claim every i in 1..@scenes.size { @scenes[i].before == @scenes[i - 1].after }
  // Whoever is dead or jailed has a deed to thank for it, and only ghosts haunt.
  claim every who: Singer {
    @latest().after.role(who).condition == :free
      or any scene in @scenes { scene.event is :deed(scheme) and scheme.deed.fells(who) }
  }
  claim @latest().after.only_ghosts_haunt()
  claim every scene in @scenes { scene.after.makes_sense() }
  // A singer is away just when the running order says so, and keeps the excuse that's given.
  claim every who: Singer {
    @latest().after.is_borrowed(who) == season.is_away(who, @night, @cues_played())
  }
  claim every course in 0..4 {
    if season.is_between(:explanation(course), :homecoming(course), @cues_played()) {
      @latest().after.role(@night.errands[course].singer).excuse is not none
    }
  }
  claim every scene in @scenes { scene.is_timely() }

// The act in which this scene is a prompt, if it is one.
spec fn prompted_act(scenes: [Scene], index: Size) -> Act? {
  if scenes.get(index)?.event is not some(:prompt(_)) { return none }
  running_order.get(cues_in(scenes[..index]))?.act
}

spec fn answers(event: Event, cue: Cue, night: Night) -> Bool {
  match cue {
    :overture => event == :overture
    :borrowing(course) => event == :borrowing(night.errands[course])
    :explanation(course) => event is :explanation(who, _) and who == night.errands[course].singer
    :scheme => event is :deed(_) | :intermezzo | :prompt(_)
    :homecoming(course) => event is :homecoming(who, _) and who == night.errands[course].singer
    :finale => event == :finale
  }
}

pub fn Opera.new(night: Night) -> Opera {
  Opera { night, scenes: [Scene(:overture, World.opening())] }
}

// Plays these moves from the overture, as far as the first that isn't allowed.
pub fn Opera.replay(night: Night, moves: [Move]) -> Opera {
  claim result.night == night and result.scenes.size <= moves.size + 1
  claim every i in 1..result.scenes.size { carries_out(result.scenes[i].event, moves[i - 1]) }
  claim if moves.get(result.scenes.size - 1) is some(refused) { not result.allows(refused) }

  var opera = Opera(night)
  for at, move in moves {
    invariant opera.night == night and opera.scenes.size == at + 1

    if not opera.play(move) { break }
  }

  opera
}

pub fn Opera.latest(self) -> read Scene { @scenes[@scenes.size - 1] }

// A prompt leaves the running order where it is.
fn cues_in(scenes: [Scene]) -> Size { scenes.count(scene => scene.event is not :prompt(_)) }

// How far down the running order the evening has got.
pub fn Opera.cues_played(self) -> Size { cues_in(@scenes) }

pub fn Opera.prompts_given(self) -> Int { @scenes.count(scene => scene.event is :prompt(_)) }

// A prompt shares its slot with the scheme that follows it.
pub fn Opera.slot_of(self, index: Size) -> Slot { running_order[cues_in(@scenes[..index])] }

// This is none once the finale has been sung.
pub fn Opera.next_cue(self) -> Cue? { running_order.get(@cues_played())?.cue }

pub fn Opera.act(self) -> Act { @slot_of(@scenes.size - 1).act }

pub fn Opera.has_prompted(self, act: Act) -> Bool {
  claim result == any i in 0..@scenes.size { prompted_act(@scenes, i) == act }
  claim never panics

  for i, scene in @scenes {
    if scene.event is :prompt(_) and @slot_of(i).act == act { return true }
  }

  false
}

fn Opera.can_give(self, prompt: Prompt) -> Bool {
  claim result == @allows(:prompt(prompt))

  slot = running_order.get(@cues_played()) else return false
  slot.cue == :scheme and not @has_prompted(slot.act) and prompt.is_possible(@latest().after)
}

// The prompts that can be given now.
pub fn Opera.offered_prompts(self) -> List<Prompt> {
  claim every prompt: Prompt { result.has(prompt) == @allows(:prompt(prompt)) }

  prompts.all().filter(prompt => @can_give(prompt))
}

// The scene that a prompt would add, if it can be given now.
pub fn Opera.preview(self, prompt: Prompt) -> Scene? {
  if @can_give(prompt) { Scene(:prompt(prompt), @latest().after) } else { none }
}

pub fn Opera.has_begun(self) -> Bool { @scenes.size > 1 }

pub fn Opera.is_over(self) -> Bool { @next_cue() is none }

// The moves that replay to this opera.
pub fn Opera.moves(self) -> List<Move> {
  claim result.size == @scenes.size - 1
  claim every i, move in result { carries_out(@scenes[i + 1].event, move) }

  @scenes[1..].map(scene => match scene.event {
    :explanation(_, excuse) => Move.explain(excuse)
    :deed(scheme) => Move.follow(scheme.who)
    :prompt(prompt) => Move.prompt(prompt)
    else => Move.go_on
  })
}

// Returns false if the move isn't one that can be made now.
pub fn Opera.play(edit self, move: Move) -> Bool {
  claim if result { @scenes[..@scenes.size - 1] == old @scenes } else { identical(self, old self) }
  claim result == old @allows(move)
  claim if result { @night == old @night and carries_out(@latest().event, move) }
  claim if result {
    @cues_played() == old @cues_played() + (if move is :prompt(_) { 0 } else { 1 })
  }

  claim if result and @latest().event is :deed(scheme) {
    planner.scheme_for(scheme.who, @latest().before) == scheme
  }

  claim never panics
  claim terminates

  event = @event_for(move) else return false
  proof season.errands_are_in_order(@night, @cues_played())
  spec earlier = @scenes
  @scenes.push(Scene(event, @latest().after))

  // A new scene moves no earlier one to another slot or act.
  prove every i in 0..=earlier.size { @scenes[..i] == earlier[..i] }
  prove every i in 0..=earlier.size { cues_in(@scenes[..i]) == cues_in(earlier[..i]) }
  prove cues_in(@scenes[..earlier.size]) == cues_in(earlier)
  prove every i in 0..earlier.size { prompted_act(@scenes, i) == prompted_act(earlier, i) }
  true
}

// The player can give any excuse, or follow anyone who has a scheme. They can just go on only when
// there's nothing to choose. Before a scheme, they can prompt, if they haven't yet in that act.
spec fn Opera.allows(self, move: Move) -> Bool {
  Slot { act, cue } = running_order.get(@cues_played()) else return false
  world = @latest().after
  match move {
    :explain(_) => cue is :explanation(_)
    :follow(who) => cue == :scheme and planner.scheme_for(who, world) is not none
    :prompt(prompt) => cue == :scheme
      and rulebook.allows_prompt(prompt, world)
      and every i in 0..@scenes.size { prompted_act(@scenes, i) != act }
    :go_on if cue == :scheme => every who: Singer { planner.scheme_for(who, world) is none }
    :go_on => cue is not :explanation(_)
  }
}

spec fn carries_out(event: Event, move: Move) -> Bool {
  match move {
    :explain(excuse) => event is :explanation(_, given) and given == excuse
    :follow(who) => event is :deed(scheme) and scheme.who == who
    :prompt(prompt) => event == :prompt(prompt)
    :go_on => event is not :explanation(_, _) | :deed(_) | :prompt(_)
  }
}

// An evening has a next move until its finale, and none after it. Each move adds a scene, and only
// three can be prompts, so every evening gets there.
pub proof fn goes_on_until_the_finale(opera: Opera) {
  spec has_ended = opera.latest().event == :finale
  claim has_ended
    or opera.allows(:go_on)
    or opera.allows(:explain(:exile))
    or any who: Singer { opera.allows(:follow(who)) }
  claim every move: Move { not (has_ended and opera.allows(move)) }
  claim has_ended == (opera.cues_played() == running_order.size)
  claim opera.scenes.size <= opera.cues_played() + 3
  claim has_ended == opera.is_over()

  prompts_are_few(opera, opera.scenes.size)
}

// Among the first so many scenes, there's one prompt for each act that has any.
proof fn prompts_are_few(opera: Opera, played: Size) {
  require played <= opera.scenes.size
  claim played - cues_in(opera.scenes[..played])
    == opera.prompts_in(:first, played)
      + opera.prompts_in(:second, played)
      + opera.prompts_in(:third, played)

  if played > 0 { prompts_are_few(opera, played - 1) }
}

spec fn Opera.prompts_in(self, act: Act, played: Size) -> Int {
  if any i in 0..played { prompted_act(@scenes, i) == act } { 1 } else { 0 }
}

fn Opera.event_for(self, move: Move) -> Event? {
  world = @latest().after
  match (try @next_cue(), move) {
    (:borrowing(course), :go_on) => :borrowing(@night.errands[course])
    (:explanation(course), :explain(excuse)) => :explanation(@night.errands[course].singer, excuse)
    (:scheme, :follow(who)) => :deed(try planner.scheme_for(who, world))
    (:scheme, :go_on) if planner.schemes(world).is_empty() => :intermezzo
    (:scheme, :prompt(prompt)) if @can_give(prompt) => :prompt(prompt)
    (:homecoming(course), :go_on) => {
      who = @night.errands[course].singer
      :homecoming(who, absences.greeter(who, @last_schemer(), world))
    }
    (:finale, :go_on) => :finale
    else => none
  }
}

// Whether a character has changed its mind since the last time that a scheme could be chosen.
pub fn Opera.is_new_plan(self, scheme: Scheme) -> Bool {
  scene = @scenes.last_where(it => it.event is :overture | :deed(_) | :intermezzo | :prompt(_))
    else return true
  earlier = planner.scheme_for(scheme.who, scene.before) else return true
  earlier != scheme and (earlier.desire != scheme.desire or earlier.later != scheme.steps())
}

fn Opera.last_schemer(self) -> Singer? {
  for scene in reverse @scenes {
    if scene.event is :deed(scheme) { return scheme.who }
  }

  none
}
