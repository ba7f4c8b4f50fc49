// Each deed is tried with just what it requires, and then with one thing changed at a time.
import ./cast { Prop, Singer }
import ./deeds { Deed }
import ./world { Condition, World }

const doer = Singer.forchetta
const other = Singer.zuppo
const third = Singer.meringa

type Twist =
  | borrowed(Singer)
  | becomes(Singer, Condition)
  | holder(Prop, Singer?)
  | loves(Singer, Singer)
  | hates(Singer, Singer)
  | indifferent(Singer)
  | married(Singer)
  | monarch(Singer?)
  | favorite(Singer?)

// A drawer in which nobody wants, holds or rules anything, but for these twists.
fn staged(twists: [Twist]) -> World {
  var world = World { ..World.opening(), monarch: none }
  for edit role in world.roles { role.desires.clear() }
  for twist in twists {
    match twist {
      :borrowed(who) => world.borrowed[Int(who)] = true
      :becomes(who, condition) => world.role(who).condition = condition
      :holder(prop, who) => world.holders[Int(prop)] = who
      :loves(who, whom) => world.role(who).desires = [:love(whom)]
      :hates(who, whom) => world.role(who).desires = [:revenge(whom)]
      :indifferent(who) => world.role(who).desires = []
      :married(who) => {
        world.role(who).spouse = third
        world.role(third).spouse = who
      }
      :monarch(who) => world.monarch = who
      :favorite(who) => world.favorite = who
    }
  }

  world
}

fn all_twists() -> List<Twist> {
  var twists: List<Twist> = [:married(doer), :married(other)]
  for who in [doer, other, third] {
    twists.extend([:borrowed(who), :indifferent(who)])
    for condition in Condition.all { twists.push(:becomes(who, condition)) }
    for whom in [doer, other, third] {
      if whom != who { twists.extend([:loves(who, whom), :hates(who, whom)]) }
    }
  }

  for who in [none, some(doer), some(other), some(third)] {
    twists.extend([:monarch(who), :favorite(who)])
    for prop in Prop.all { twists.push(:holder(prop, who)) }
  }

  twists
}

fn unless_here(who: Singer, allowed: [Condition]) -> List<Twist> {
  [Twist.borrowed(who)]
    + Condition.all.filter(it => not allowed.has(it)).map(it => Twist.becomes(who, it))
}

fn without(prop: Prop) -> List<Twist> {
  [:holder(prop, none), :holder(prop, other), :holder(prop, third)]
}

const doer_not_free = unless_here(doer, [:free])
const either_not_free = doer_not_free + unless_here(other, [:free])

const not_hated: List<Twist> = [
  :indifferent(other),
  :hates(other, third),
  :loves(other, doer),
  :loves(other, third),
]

const not_loved: List<Twist> = [
  :indifferent(other),
  :loves(other, third),
  :hates(other, doer),
  :hates(other, third),
]

const not_backed: List<Twist> = [:favorite(none), :favorite(other), :favorite(third)]

// The deed is possible, given these twists. Each obstacle stops it by itself, and no other twist
// does.
fn try_out(deed: Deed, given: [Twist], obstacles: [Twist]) {
  expect deed.is_possible(doer, staged(given))
  expect obstacles.all(obstacle => all_twists().has(obstacle))
  misjudged = all_twists().filter(twist => {
    deed.is_possible(doer, staged(given + [twist])) == obstacles.has(twist)
  })

  expect misjudged == []
}

test "a prop can be fetched only if nobody has it" {
  prop = each(Prop.all)
  taken = [doer, other, third].map(who => Twist.holder(prop, who))
  try_out(:fetch(prop), [], doer_not_free + taken)
}

test "stealing needs the napkin, and a victim who has the prop" {
  prop = each(Prop.sword, Prop.vinegar, Prop.honey, Prop.letter)
  elsewhere: List<Twist> = [:holder(prop, none), :holder(prop, doer), :holder(prop, third)]
  try_out(
    :steal(prop, other),
    [:holder(:cloak, doer), :holder(prop, other)],
    either_not_free + without(:cloak) + elsewhere,
  )
}

test "a serenade needs a listener with a free heart, and no grudge against the singer" {
  try_out(
    :serenade(other),
    [],
    either_not_free + [:loves(other, doer), :loves(other, third), :hates(other, doer)],
  )
}

test "bewitching needs the honey, and a victim who isn't already smitten" {
  try_out(
    :bewitch(other),
    [:holder(:honey, doer)],
    either_not_free + without(:honey) + [:loves(other, doer)],
  )
}

test "kneeling needs a grudge to forgive" {
  try_out(:kneel(other), [:hates(other, doer)], either_not_free + not_hated)
}

test "a wedding needs the other's love, and both to be single" {
  try_out(
    :wed(other),
    [:loves(other, doer)],
    either_not_free + not_loved + [:married(doer), :married(other)],
  )
}

test "an insult is for neither a beloved nor one who already bears a grudge" {
  try_out(:insult(other), [], either_not_free + [:hates(other, doer), :loves(doer, other)])
}

test "a duel needs the sword, and an opponent who hates the doer and isn't their beloved" {
  try_out(
    :duel(other),
    [:holder(:sword, doer), :hates(other, doer)],
    either_not_free + without(:sword) + not_hated + [:loves(doer, other)],
  )
}

test "poisoning needs the vinegar, and a victim who's neither wary nor beloved" {
  try_out(
    :poison(other),
    [:holder(:vinegar, doer)],
    either_not_free + without(:vinegar) + [:hates(other, doer), :loves(doer, other)],
  )
}

test "denouncing needs the list, and a monarch who's there to judge" {
  no_judge = unless_here(third, [:free]) + [:monarch(none), :monarch(other)]
  try_out(
    :denounce(other),
    [:holder(:letter, doer), :monarch(third)],
    either_not_free + without(:letter) + no_judge + [:loves(doer, other)],
  )
}

test "only a ghost can haunt, and only its enemy" {
  no_grudge: List<Twist> = [
    :indifferent(doer),
    :hates(doer, third),
    :loves(doer, other),
    :loves(doer, third),
  ]
  try_out(
    :haunt(other),
    [:becomes(doer, :ghost), :hates(doer, other)],
    unless_here(doer, [:ghost]) + unless_here(other, [:free]) + no_grudge,
  )
}

test "a rescue needs the napkin and a prisoner" {
  try_out(
    :rescue(other),
    [:holder(:cloak, doer), :becomes(other, :jailed)],
    doer_not_free + unless_here(other, [:jailed]) + without(:cloak),
  )
}

test "an escape needs a prisoner whom the peas back" {
  try_out(
    :escape,
    [:becomes(doer, :jailed), :favorite(doer)],
    unless_here(doer, [:jailed]) + not_backed,
  )
}

test "anyone who's alive can rally the peas, unless they have them already" {
  try_out(:rally, [], unless_here(doer, [:free, :jailed]) + [:favorite(doer)])
}

test "taking the crown needs the peas and an empty throne" {
  occupied = [doer, other, third].map(who => Twist.monarch(who))
  try_out(:crown, [:favorite(doer)], doer_not_free + not_backed + occupied)
}

test "a coup needs the sword, the peas and a monarch to overthrow" {
  not_reigning: List<Twist> = [:monarch(none), :monarch(doer), :monarch(third)]
  try_out(
    :usurp(other),
    [:monarch(other), :holder(:sword, doer), :favorite(doer)],
    either_not_free + without(:sword) + not_backed + not_reigning,
  )
}

test "nobody does a deed to themselves" {
  world = staged([:holder(:vinegar, doer), :holder(:sword, doer), :monarch(doer), :favorite(doer)])
  deed = each(Deed.serenade(doer), Deed.insult(doer), Deed.poison(doer), Deed.usurp(doer))
  expect not deed.is_possible(doer, world)
}
