// The week's performances, the cook's errands on each night, and the order in which things happen.
import json { Json }
import ./cast { Singer }

pub table Errand | singer: Singer | chore: Str {
  soup           | :zuppo         | "stir the soup"
  seconds        | :zuppo         | "taste the soup again"
  tea            | :dolcina       | "stir the tea"
  mustard        | :dolcina       | "measure the mustard"
  gravy          | :mestolo       | "serve the gravy"
  punch          | :mestolo       | "sample the punch"
  toast          | :coltello      | "butter the toast"
  jar            | :coltello      | "pry open a jar"
  potatoes       | :forchetta     | "prod the potatoes"
  pickle         | :forchetta     | "fish out a pickle"
  eggs           | :meringa       | "beat the eggs"
  cream          | :meringa       | "whip the cream"
}

pub table Night | day: Str    | title: Str                  | errands: [Errand; 4] {
  monday        | "Monday"    | "La Zuppa del Destino"      | [:soup, :gravy, :toast, :cream]
  tuesday       | "Tuesday"   | "The Marriage of Forchetta" | [:soup, :potatoes, :eggs, :tea]
  wednesday     | "Wednesday" | "The Magic Whisk"           | [:soup, :mustard, :punch, :pickle]
  thursday      | "Thursday"  | "Madama Butterknife"        | [:soup, :jar, :tea, :gravy]
  friday        | "Friday"    | "Così Fan Tutti-Frutti"     | [:soup, :cream, :pickle, :jar]
  saturday      | "Saturday"  | "Twilight of the Ladle"     | [:soup, :toast, :potatoes, :mustard]
  sunday        | "Sunday"    | "The Rinse Cycle"           | [:soup, :eggs, :gravy, :seconds]
}

pub Night is Json

// A place in a night's list of errands.
pub type Course = Int where 0 <= it < 4

pub type Cue =
  | overture
  | borrowing(Course)
  | explanation(Course)
  | scheme
  | homecoming(Course)
  | finale

pub table Act | numeral: Str | setting: Str {
  first       | "I"          | "The palace of the Teapot"
  second      | "II"         | "A forest of broccoli, by night"
  third       | "III"        | "The battlements of Castle Grater"
}

table cues(act: Act) -> List<Cue> {
  :first  => [:overture, :borrowing(0), :explanation(0), :scheme, :scheme, :borrowing(1), :explanation(1), :scheme]
  :second => [:homecoming(0), :scheme, :scheme, :borrowing(2), :explanation(2), :scheme, :homecoming(1), :scheme]
  :third  => [:borrowing(3), :explanation(3), :scheme, :homecoming(2), :scheme, :scheme, :finale]
}

pub data Slot { act: Act, cue: Cue }

pub const running_order: List<Slot> =
  Act.all.flat_map(act => cues(act).map(cue => Slot { act, cue }))

pub fn has_homecoming(course: Course) -> Bool {
  running_order.any(slot => slot.cue == :homecoming(course))
}

// Whether one cue has come and the other hasn't, once this many scenes have been played.
pub spec fn is_between(past: Cue, coming: Cue, played: Int) -> Bool {
  has_come(past, played) and not has_come(coming, played)
}

spec fn has_come(cue: Cue, played: Int) -> Bool {
  running_order.find_where(slot => slot.cue == cue) is some(place) and place < played
}

pub spec fn is_away(who: Singer, night: Night, played: Int) -> Bool {
  opaque
  any course in 0..4 {
    night.errands[course].singer == who
      and is_between(:borrowing(course), :homecoming(course), played)
  }
}

// On every night, a singer is borrowed, explained and returned in that order.
pub proof fn errands_are_in_order(night: Night, played: Size) {
  require played < running_order.size

  spec cue = running_order[played].cue
  claim if cue is :borrowing(course) { not is_away(night.errands[course].singer, night, played) }
  claim if cue is :explanation(course) | :homecoming(course) {
    is_away(night.errands[course].singer, night, played)
  }

  claim if cue is :homecoming(course) { is_between(:explanation(course), cue, played) }
  claim every who: Singer {
    is_taken = cue is :borrowing(course) and night.errands[course].singer == who
    is_back = cue is :homecoming(course) and night.errands[course].singer == who
    is_away(who, night, played + 1) == (is_taken or (is_away(who, night, played) and not is_back))
  }
}
