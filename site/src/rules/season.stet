// The week's performances, the cook's errands on each night, and the order in which things happen.
import json { Json }
import ./cast { Singer }

pub table Errand | singer: Singer | chore: Str {
  soup           | :zuppo         | "stir the soup"
  seconds        | :zuppo         | "taste the soup again"
  tea            | :dolcina       | "stir the tea"
  mustard        | :dolcina       | "measure the mustard"
  gravy          | :mestolo       | "serve the gravy"
  punch          | :mestolo       | "sample the punch"
  toast          | :coltello      | "butter the toast"
  jar            | :coltello      | "pry open a jar"
  potatoes       | :forchetta     | "prod the potatoes"
  pickle         | :forchetta     | "fish out a pickle"
  eggs           | :meringa       | "beat the eggs"
  cream          | :meringa       | "whip the cream"
}

pub table Night | day: Str    | title: Str                  | errands: [Errand; 4] {
  monday        | "Monday"    | "La Zuppa del Destino"      | [:soup, :gravy, :toast, :cream]
  tuesday       | "Tuesday"   | "The Marriage of Forchetta" | [:soup, :potatoes, :eggs, :tea]
  wednesday     | "Wednesday" | "The Magic Whisk"           | [:soup, :mustard, :punch, :pickle]
  thursday      | "Thursday"  | "Madama Butterknife"        | [:soup, :jar, :tea, :gravy]
  friday        | "Friday"    | "Così Fan Tutti-Frutti"     | [:soup, :cream, :pickle, :jar]
  saturday      | "Saturday"  | "Twilight of the Ladle"     | [:soup, :toast, :potatoes, :mustard]
  sunday        | "Sunday"    | "The Rinse Cycle"           | [:soup, :eggs, :gravy, :seconds]
}

pub Night is Json

// A place in a night's list of errands.
pub type Course = Int where 0 <= it < 4

pub type Cue =
  | overture
  | borrowing(Course)
  | explanation(Course)
  | scheme
  | homecoming(Course)
  | finale

pub table Act | numeral: Str | setting: Str {
  first       | "I"          | "The palace of the Teapot"
  second      | "II"         | "A forest of broccoli, by night"
  third       | "III"        | "The battlements of Castle Grater"
}

table cues(act: Act) -> List<Cue> {
  :first  => [:overture, :borrowing(0), :explanation(0), :scheme, :scheme, :borrowing(1), :explanation(1), :scheme]
  :second => [:homecoming(0), :scheme, :scheme, :borrowing(2), :explanation(2), :scheme, :homecoming(1), :scheme]
  :third  => [:borrowing(3), :explanation(3), :scheme, :homecoming(2), :scheme, :scheme, :finale]
}

pub data Slot { act: Act, cue: Cue }

pub const running_order: List<Slot> =
  Act.all.flat_map(act => cues(act).map(cue => Slot { act, cue }))
