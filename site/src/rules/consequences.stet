// How things stand after a deed or a prompt, one fact at a time. `Deed.outcome` and
// `Prompt.outcome` are proved to agree with this. Like the rulebook, it reads only a world's
// fields, and must never call the code that it checks.
import ./cast { Desire, Prop, Singer }
import ./deeds { Deed }
import ./prompts { Prompt }
import ./rulebook { is_on_stage, loves, spouse_of }
import ./world { Condition, Role, World }

// This covers everything but the props, which are in `holder`.
pub spec fn follow(deed: Deed, doer: Singer, before: World, after: World) -> Bool {
  after.monarch == monarch(deed, doer, before)
    and after.favorite == favorite(deed, doer, before)
    and after.borrowed == before.borrowed
    and every who: Singer {
      role = after.roles[Int(who)]
      role.condition == condition(who, deed, doer, before)
        and role.spouse == spouse(who, deed, doer, before)
        and role.haunting == haunting(who, deed, doer, before)
        and role.excuse == before.roles[Int(who)].excuse
        and every desire: Desire {
          role.desires.has(desire) == wants(who, desire, deed, doer, before)
        }
    }
}

spec fn kills(deed: Deed, who: Singer) -> Bool { deed == :duel(who) or deed == :poison(who) }

spec fn condition(who: Singer, deed: Deed, doer: Singer, before: World) -> Condition {
  if kills(deed, who) { return :ghost }
  if deed == :denounce(who) { return :jailed }
  if deed == :rescue(who) or (deed == :escape and who == doer) { return :free }
  before.roles[Int(who)].condition
}

pub spec fn spouse(who: Singer, deed: Deed, doer: Singer, before: World) -> Singer? {
  if deed == :wed(who) { return doer }
  if deed is :wed(other) and who == doer { return other }
  other = spouse_of(who, before) else return none
  is_lured = (deed == :bewitch(who) or deed == :bewitch(other)) and doer != who and doer != other
  if is_lured or kills(deed, who) or kills(deed, other) { none } else { other }
}

spec fn haunting(who: Singer, deed: Deed, doer: Singer, before: World) -> Singer? {
  if deed is :haunt(other) and who == doer { other } else { before.roles[Int(who)].haunting }
}

spec fn monarch(deed: Deed, doer: Singer, before: World) -> Singer? {
  if deed is :crown | :usurp(_) { return doer }
  ruler = before.monarch else return none
  if not kills(deed, ruler) and deed != :haunt(ruler) { return ruler }
  heir = spouse_of(ruler, before) else return none
  if is_on_stage(heir, :free, before) { heir } else { none }
}

spec fn favorite(deed: Deed, doer: Singer, before: World) -> Singer? {
  if deed == :rally { return doer }
  if before.favorite is some(who) and kills(deed, who) { none } else { before.favorite }
}

pub spec fn holder(prop: Prop, deed: Deed, doer: Singer, before: World) -> Singer? {
  is_used_up = match prop {
    :sword => deed is :duel(_) | :usurp(_)
    :vinegar => deed is :poison(_)
    :honey => deed is :bewitch(_)
    :letter => deed is :denounce(_)
    :cloak => deed is :steal(_, _) | :rescue(_)
  }

  if is_used_up { return none }
  if deed is :fetch(taken) | :steal(taken, _) and taken == prop { return doer }
  owner = before.holders[Int(prop)] else return none
  if kills(deed, owner) or deed == :denounce(owner) { none } else { owner }
}

spec fn new_passion(who: Singer, deed: Deed, doer: Singer, before: World) -> Desire? {
  if who == doer or before.roles[Int(who)].condition == :ghost { return none }
  match deed {
    :serenade(other) | :bewitch(other) if who == other => :love(doer)
    :bewitch(other) if spouse_of(other, before) == who => :revenge(doer)
    :insult(other) | :denounce(other) | :usurp(other) if who == other => :revenge(doer)
    :duel(other) | :poison(other) if who == other or loves(who, other, before) => :revenge(doer)
    :wed(other) if who != other and loves(who, doer, before) => :revenge(other)
    :wed(other) if loves(who, other, before) => :revenge(doer)
    else => none
  }
}

pub spec fn wants(who: Singer, desire: Desire, deed: Deed, doer: Singer, before: World) -> Bool {
  if new_passion(who, deed, doer, before) is some(passion) {
    if desire == passion { return true }
    if kills(deed, who) or clashes(passion, desire) { return false }
  }

  if desire is :love(beloved) and kills(deed, beloved) { return false }
  if desire == :revenge(doer) and deed == :kneel(who) { return false }
  before.roles[Int(who)].desires.has(desire)
}

// A whisper changes one singer's desires, and a slip who has one prop. Nothing else changes.
pub spec fn follow_prompt(prompt: Prompt, before: World, after: World) -> Bool {
  match prompt {
    :whisper(hearer, passion) => after == World { ..before, roles: after.roles }
      and every who: Singer {
        (was, now) = (before.roles[Int(who)], after.roles[Int(who)])
        now == Role { ..was, desires: now.desires }
          and if who == hearer {
            now.desires == [passion] + was.desires.filter(older => not clashes(passion, older))
          } else {
            now.desires == was.desires
          }
      }
    :slip(taker, slipped) => after == World { ..before, holders: after.holders }
      and every prop: Prop {
        after.holders[Int(prop)]
          == if prop == slipped { some(taker) } else { before.holders[Int(prop)] }
      }
  }
}

// Two desires can't share a heart if they're of one kind, or about one character.
pub spec fn clashes(newer: Desire, older: Desire) -> Bool {
  match newer {
    :love(who) => older is :love(_) or older == :revenge(who)
    :revenge(who) => older is :revenge(_) or older == :love(who)
    :throne => older == :throne
  }
}
