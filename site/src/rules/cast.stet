// The company, its props, and the things that a character can want.
import json { Json }

pub table Singer | title: Str  | utensil: Str   | voice: Str  | they: Str | them: Str | their: Str {
  zuppo          | "Zuppo"     | "soup spoon"   | "tenor"     | "he"      | "him"     | "his"
  dolcina        | "Dolcina"   | "teaspoon"     | "soprano"   | "she"     | "her"     | "her"
  mestolo        | "Mestolo"   | "ladle"        | "bass"      | "he"      | "him"     | "his"
  coltello       | "Coltello"  | "butter knife" | "baritone"  | "he"      | "him"     | "his"
  forchetta      | "Forchetta" | "fork"         | "mezzo"     | "she"     | "her"     | "her"
  meringa        | "Meringa"   | "whisk"        | "contralto" | "she"     | "her"     | "her"
}

pub Singer is Json

pub table Prop | title: Str {
  sword        | "the cocktail sword"
  vinegar      | "the vinegar"
  honey        | "the honey"
  letter       | "the shopping list"
  cloak        | "the napkin"
}

pub Prop is Json

pub type Desire = love(Singer) | revenge(Singer) | throne

pub Desire is Json

// The character that a desire is about, if there is one.
pub fn Desire.object(self) -> Singer? {
  match self {
    :love(other) | :revenge(other) => other
    :throne => none
  }
}

// What the audience is told when the cook takes a singer away.
pub type Excuse = exile | enchantment | death

pub Excuse is Json

// The rest of the company, beginning with whoever lies next in the drawer.
pub fn Singer.neighbors(self) -> List<Singer> {
  List.filled_by(Singer.all.size - 1, step => Singer.all[(Int(self) + step + 1) % Singer.all.size])
}

expect Singer.coltello.neighbors() == [:forchetta, :meringa, :zuppo, :dolcina, :mestolo]
