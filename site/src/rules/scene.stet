// One scene of the opera. Its claims hold of every scene that can be made.
import ./absences
import ./cast { Excuse, Singer }
import ./consequences
import ./prompts { Prompt }
import ./rulebook
import ./scheme { Scheme }
import ./season { Errand }
import ./world { World }

// The chorus fills in with an intermezzo when nobody has a scheme.
pub type Event =
  | overture
  | borrowing(Errand)
  | explanation(Singer, Excuse)
  | deed(Scheme)
  | intermezzo
  | prompt(Prompt)
  | homecoming(who: Singer, greeter: Singer?)
  | finale

pub fn Event.borrows(self, who: Singer) -> Bool {
  self is :borrowing(errand) and errand.singer == who
}

pub fn Event.returns(self, who: Singer) -> Bool { self is :homecoming(singer, _) and singer == who }

pub type Scene { pub readonly event: Event, pub readonly before: World, pub readonly after: World }
  // A deed is done only as a step toward one of the doer's desires, with its requirements met.
  claim if @event is :deed(scheme) { scheme.is_sound(@before) }
  // The deed then has just the effect that its doer counted on.
  claim if @event is :deed(scheme) { @after == scheme.deed.outcome(scheme.who, @before) }
  // A prompt is one that the rulebook allows, and changes just what it should.
  claim if @event is :prompt(prompt) {
    rulebook.allows_prompt(prompt, @before) and consequences.follow_prompt(prompt, @before, @after)
  }
  // Nobody who's borrowed or a ghost is prompted, or made the object of a whisper.
  claim every who: Singer {
    if @event is :prompt(prompt)
        and (@before.is_borrowed(who) or @before.role(who).condition == :ghost) {
      match prompt {
        :whisper(hearer, desire) =>
          hearer != who and desire != :love(who) and desire != :revenge(who)
        :slip(taker, _) => taker != who
      }
    }
  }
  // Nothing changes hands while the company is only singing.
  claim if @event is :overture | :intermezzo | :finale { @after == @before }
  // A character dies or goes to jail by a deed that fells them, and in no other way.
  claim every who: Singer {
    (@event is :deed(scheme) and scheme.deed.fells(who))
      == (@after.role(who).condition != :free
        and @after.role(who).condition != @before.role(who).condition)
  }
  claim if @before.only_ghosts_haunt() { @after.only_ghosts_haunt() }
  claim if @before.makes_sense() { @after.makes_sense() }
  // Only the cook takes a singer away, and only a homecoming brings one back.
  claim every who: Singer {
    @after.is_borrowed(who)
      == (@event.borrows(who) or (@before.is_borrowed(who) and not @event.returns(who)))
  }
  claim if @event is :homecoming(who, some(greeter)) {
    greeter != who and @before.is_here_alive(greeter)
  }
  // An excuse lasts from its explanation to the homecoming.
  claim every who: Singer {
    @after.role(who).excuse
      == if @event is :explanation(absentee, excuse) and absentee == who {
        some(excuse)
      } else if @event.returns(who) {
        none
      } else {
        @before.role(who).excuse
      }
  }

// Nobody is borrowed while they're away, or explained or returned while they aren't.
pub spec fn Scene.is_timely(self) -> Bool {
  match @event {
    :overture => every who: Singer { not @before.is_borrowed(who) }
    :borrowing(errand) => not @before.is_borrowed(errand.singer)
    :explanation(who, _) => @before.is_borrowed(who)
    :homecoming(who, _) => @before.is_borrowed(who) and @before.role(who).excuse is not none
    :deed(_) | :intermezzo | :prompt(_) | :finale => true
  }
}

pub fn Scene.new(event: Event, before: World) -> Scene {
  proved require if event is :deed(scheme) { scheme.is_sound(before) }
  proved require if event is :prompt(prompt) { prompt.is_possible(before) }
  proved require if event is :homecoming(who, some(greeter)) {
    greeter != who and before.is_here_alive(greeter)
  }

  claim result.event == event and result.before == before

  after = match event {
    :borrowing(errand) => absences.borrow(errand.singer, before)
    :explanation(who, excuse) => absences.explain(who, excuse, before)
    :deed(scheme) => scheme.deed.outcome(scheme.who, before)
    :prompt(prompt) => prompt.outcome(before)
    :homecoming(who, greeter) => absences.bring_back(who, greeter, before)
    :overture | :intermezzo | :finale => before
  }

  Scene { event, before, after }
}
