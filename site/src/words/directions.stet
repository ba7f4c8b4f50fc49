// Each scene's title and stage direction.
import ../rules/cast { Excuse, Prop, Singer }
import ../rules/deeds { Deed }
import ../rules/scene { Scene }
import ../rules/world { Condition, World }
import ./phrases

pub fn title(scene: Scene) -> Text {
  match scene.event {
    :overture => "A love duet"
    :borrowing(errand) => "The Hand takes {errand.singer.title}"
    :explanation(who, excuse) => "{who.title} is {phrases.excused(excuse)}"
    :deed(scheme) => "{scheme.who.title} {deed_title(scheme.deed)}"
    :intermezzo => "Intermezzo"
    :prompt(:whisper(who, _)) => "The prompter whispers to {who.title}"
    :prompt(:slip(who, prop)) => "The prompter slips {who.title} {prop.title}"
    :homecoming(who, _) => "{who.title} returns, still warm"
    :finale => "Finale"
  }
}

table deed_title(deed: Deed) -> Text {
  :fetch(prop)     => "fetches {prop.title}"
  :steal(prop, _)  => "steals {prop.title}"
  :serenade(other) => "serenades {other.title}"
  :bewitch(other)  => "bewitches {other.title}"
  :kneel(other)    => "kneels to {other.title}"
  :wed(other)      => "marries {other.title}"
  :insult(other)   => "insults {other.title}"
  :duel(other)     => "duels with {other.title}"
  :poison(other)   => "poisons {other.title}"
  :denounce(other) => "denounces {other.title}"
  :haunt(other)    => "haunts {other.title}"
  :rescue(other)   => "rescues {other.title}"
  :escape          => "escapes"
  :rally           => "rallies the peas"
  :crown           => "takes the crown"
  :usurp(other)    => "overthrows {other.title}"
}

pub fn direction(scene: Scene) -> Text {
  match scene.event {
    :overture => "At the court of King Mestolo, two spoons swear that nothing will part them. Overhead, a pot begins to simmer."
    :borrowing(errand) =>
      "The drawer slides open. The cook needs the {errand.singer.voice} to {errand.chore}."
    :explanation(who, _) =>
      "The company agrees on a story. Far off, {who.title} is loaded into the dishwasher."
    :deed(scheme) =>
      "Wanting {phrases.desire(scheme.desire)}, {scheme.who.title} {business(scheme.deed)}."
    :intermezzo => "Nobody has a scheme. The peas perform a short ballet."
    :prompt(:whisper(who, desire)) => "A hiss from the prompter's box. {who.title} bends an ear, and learns that {who.they} wants {phrases.desire(desire)}."
    :prompt(:slip(who, prop)) => "An arm comes out of the prompter's box with {prop.title}. {who.title} acts as if {who.they}'d had it all along."
    :homecoming(who, greeter) => homecoming(who, greeter, scene.before)
    :finale => "The kitchen light goes out. What remains of the company comes forward."
  }
}

table business(deed: Deed) -> Text {
  :fetch(prop)        => "{search(prop)}, and comes back with {prop.title}"
  :steal(prop, other) => "hides under the napkin, and relieves {other.title} of {prop.title}"
  :serenade(other)    => "sings at {other.title} until the glasses ring"
  :bewitch(other)     => "drizzles the honey over {other.title}"
  :kneel(other)       => "bends before {other.title}, with an audible creak"
  :wed(other)         => "hurries {other.title} to the altar, in a shower of uncooked rice"
  :insult(other)      => "says something unforgivable to {other.title}"
  :duel(other)        => "draws the cocktail sword on {other.title}, who takes eleven minutes to die"
  :poison(other)      => "offers the vinegar to {other.title}, who doesn't read the label"
  :denounce(other)    => "shows the court the shopping list, and {other.title} is sent to the toast rack"
  :haunt(other)       => "rises from the crumbs, and rattles at {other.title}"
  :rescue(other)      => "smuggles {other.title} out of the toast rack"
  :escape             => "has the peas tip over the toast rack"
  :rally              => "makes the peas a number of promises"
  :crown              => "puts on the bottle cap of state"
  :usurp(other)       => "marches on {other.title} with the cocktail sword and a great many peas"
}

table search(prop: Prop) -> Str {
  :sword   => "searches the armory, behind the paper umbrellas"
  :vinegar => "rummages among the old batteries"
  :honey   => "follows a sticky trail to the back of the drawer"
  :letter  => "goes through the royal archive of takeout menus"
  :cloak   => "slips into the linen department"
}

fn homecoming(who: Singer, greeter: Singer?, before: World) -> Text {
  meeting = greeter.map(other => "walks straight into {other.title}") else "finds nobody alive"
  "The dishwasher beeps. Enter {who.title}, smelling of lemon. {phrases.capitalized(who.they)} {meeting}."
    + washed_off(before.role(who).condition, who)
}

fn washed_off(condition: Condition, who: Singer) -> Text {
  match condition {
    :free => ""
    :jailed => " The hot cycle has taken off {who.their} prison sentence."
    :ghost => " To everyone's embarrassment, {who.their} death has come out in the wash."
  }
}
