import random
import ./ticket { opera_of }

// The moves that are allowed now, apart from any prompts. The pinned evenings are drawn from this
// list, so they depend on its order.
pub fn moves_but_prompts(opera: Opera) -> List<Move> {
  all_moves.filter(move => move is not :prompt(_) and opera.event_for(move) is not none)
}

// A whole evening, chosen by a player who more often than not stays with the same schemer, and who
// prompts in about half of the acts.
pub fn random_opera(night: Night, seed: Int) -> Opera {
  var rng = random.new(seed)
  var opera = Opera(night)
  while not opera.is_over() {
    if rng.chance(0.2) and rng.choice(opera.offered_prompts()) is some(prompt) {
      expect opera.play(:prompt(prompt))
    }

    moves = moves_but_prompts(opera)
    var move = rng.choice(moves) else panic("the plot has stopped")
    if opera.last_schemer() is some(who) and moves.has(:follow(who)) and rng.chance(0.6) {
      move = :follow(who)
    }

    expect opera.play(move)
  }

  opera
}

// Plays choices such as "exile dolcina", and goes on by itself wherever there's nothing to choose.
// It stops after the last choice, unless only the finale is left.
pub fn directed(night: Night, choices: Str) -> Opera {
  var opera = Opera(night)
  for word in choices.split(' ') {
    while opera.play(:go_on) {}
    move = Excuse.from_name(word).map(excuse => Move.explain(excuse))
      else Move.follow(Singer.from_name(word) else panic("there's no such singer"))
    expect opera.play(move)
  }

  if opera.next_cue() == :finale { expect opera.play(:go_on) }
  opera
}

test "every night begins with the tenor being taken to stir the soup" (night: Night) {
  scene = copy Opera.replay(night, [:go_on]).latest()
  expect scene.event == :borrowing(:soup)
  expect Singer.all.filter(who => scene.after.is_borrowed(who)) == [:zuppo]
}

test "an absence has to be explained, and the absentee gets no scene" {
  var opera = Opera.replay(:monday, [:go_on])
  expect moves_but_prompts(opera) == [:explain(:exile), :explain(:enchantment), :explain(:death)]
  expect opera.play(:explain(:exile))
  expect moves_but_prompts(opera) == Singer.zuppo.neighbors().map(who => Move.follow(who))
}

test "a replay stops at the first move that isn't allowed" {
  expect Opera.replay(:monday, [:go_on, :follow(:zuppo), :explain(:exile)]).moves() == [:go_on]
}

test "any evening reaches its finale, and replays the same" (night: Night, seed: Int) {
  set_time_limit(120s)
  opera = random_opera(night, seed)
  expect opera.latest().event == :finale and moves_but_prompts(opera).is_empty()
  expect Opera.replay(night, opera.moves()) == opera
}

test "the story always makes sense" (night: Night, seed: Int) {
  set_time_limit(120s)
  for scene in random_opera(night, seed).scenes {
    world = scene.after
    for who in Singer.all {
      if scene.event.borrows(who) { expect not scene.before.is_borrowed(who) }
      if scene.event.returns(who) { expect scene.before.is_borrowed(who) }
      if world.spouse(who) is some(spouse) { expect spouse != who and world.spouse(spouse) == who }
      if world.holders.has(some(who)) { expect world.is_here(who, :free) }
      if world.monarch == who { expect world.role(who).condition == :free }
      if world.role(who).condition == :ghost { expect world.spouse(who) is none }
      expect not world.wants(who, :love(who)) and not world.wants(who, :revenge(who))
    }
  }
}

test "a prompt is offered just when a scheme is to be chosen" {
  var opera = Opera(:monday)
  for move in opera_of("monday-oifdoidoddoxfofoemodfo").moves() {
    expect opera.offered_prompts().is_empty() == (opera.next_cue() != :scheme)
    expect opera.play(move)
  }

  expect opera.is_over() and opera.offered_prompts().is_empty()
}

test "a prompt leaves the running order where it is, and uses up only its own act's" {
  var opera = opera_of("monday-ox")
  expect opera.play(:prompt(:slip(:forchetta, :vinegar)))
  expect opera.scenes.size == 4 and opera.cues_played() == 3 and opera.act() == :first
  for move in [
    Move.follow(:forchetta), :follow(:meringa), :go_on, :explain(:death), :follow(:dolcina), :go_on,
  ] {
    expect opera.offered_prompts().is_empty()
    expect not opera.play(:prompt(:slip(:dolcina, :cloak)))
    expect opera.play(move)
  }

  expect opera.act() == :second and opera.play(:prompt(:slip(:dolcina, :cloak)))
}

test "an unused prompt doesn't carry over" {
  var opera = opera_of("friday-oidfoifo")
  expect opera.play(:prompt(:whisper(:dolcina, :love(:coltello))))
  expect opera.offered_prompts().is_empty() and not opera.play(:prompt(:slip(:dolcina, :cloak)))
}

test "after a prompt, only a plan that it has changed is new" {
  (code, changed) =
    each(("monday-oxvrm", "meringa"), ("monday-oxpfv", ""), ("monday-oxpds", "coltello"))
  opera = opera_of(code)
  fresh = planner.schemes(opera.latest().after).filter(scheme => opera.is_new_plan(scheme))
  expect fresh.map(scheme => scheme.who.name).join(" ") == changed
}
