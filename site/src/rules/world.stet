// How things stand at one moment of the evening, both in the story and in the kitchen.
import ./cast { Desire, Excuse, Prop, Singer }
import ./consequences
import ./rulebook

pub type Condition = free | jailed | ghost

// One character's place in the story.
pub data Role {
  // The newest passion comes first. A desire stays here once it's met, since it can be undone.
  desires: List<Desire>,
  condition: Condition = :free,
  spouse: Singer? = none,
  haunting: Singer? = none,
  excuse: Excuse? = none,
}

pub data World {
  roles: [Role; 6],
  holders: [Singer?; 5] = [none; 5],
  monarch: Singer? = none,
  // The chorus of peas backs one character at a time.
  favorite: Singer? = none,
  borrowed: [Bool; 6] = [false; 6],
}

pub fn World.opening() -> World {
  World {
    roles: [
      opening_role(:zuppo),
      opening_role(:dolcina),
      opening_role(:mestolo),
      opening_role(:coltello),
      opening_role(:forchetta),
      opening_role(:meringa),
    ],
    monarch: :mestolo,
  }
}

table opening_role(who: Singer) -> Role {
  :zuppo     => Role { desires: [:love(:dolcina)] }
  :dolcina   => Role { desires: [:love(:zuppo)] }
  :mestolo   => Role { desires: [:love(:forchetta), :throne] }
  :coltello  => Role { desires: [:throne, :love(:dolcina)] }
  :forchetta => Role { desires: [:revenge(:coltello)] }
  :meringa   => Role { desires: [:love(:mestolo)] }
}

pub fn World.role(self, who: Singer) -> edit Role { @roles[Int(who)] }

pub fn World.holder(self, prop: Prop) -> Singer? { @holders[Int(prop)] }

pub fn World.spouse(self, who: Singer) -> Singer? { @role(who).spouse }

pub fn World.is_borrowed(self, who: Singer) -> Bool { @borrowed[Int(who)] }

// Whether a character is in the drawer, and in this condition.
pub fn World.is_here(self, who: Singer, condition: Condition) -> Bool {
  not @is_borrowed(who) and @role(who).condition == condition
}

pub fn World.is_here_alive(self, who: Singer) -> Bool {
  @is_here(who, :free) or @is_here(who, :jailed)
}

pub fn World.wants(self, who: Singer, desire: Desire) -> Bool { @role(who).desires.has(desire) }

pub fn World.beloved(self, who: Singer) -> Singer? {
  Singer.all.first_where(other => @wants(who, :love(other)))
}

// Love ends in marriage, and the throne can be shared by marriage. Revenge is had when the enemy is
// dead, jailed or haunted, or has had to watch the avenger marry the one that they love.
pub fn World.has_won(self, who: Singer, desire: Desire) -> Bool {
  claim result == rulebook.is_won(desire, who, self)

  spouse = @spouse(who)
  match desire {
    :love(beloved) => spouse == beloved
    :throne => @monarch == who or (spouse is not none and @monarch == spouse)
    :revenge(enemy) => @role(enemy).condition != :free
      or @role(who).haunting == enemy
      or (spouse is some(prize) and @wants(enemy, :love(prize)))
  }
}

pub spec fn World.only_ghosts_haunt(self) -> Bool {
  every who: Singer {
    @role(who).haunting is none or @role(who).condition == :ghost
  }
}

// This holds after every scene of every evening.
pub spec fn World.makes_sense(self) -> Bool {
  @marriages_make_sense()
    and @hearts_make_sense()
    // No ghost or prisoner wears the crown, and props are held only by those who can use them.
    and (if @monarch is some(ruler) { @role(ruler).condition == :free })
    and every prop: Prop {
      if @holder(prop) is some(owner) { rulebook.is_on_stage(owner, :free, self) }
    }
}

// A marriage is mutual, and between two of the living. So no ghost has the throne as a consort.
pub spec fn World.marriages_make_sense(self) -> Bool {
  every who: Singer {
    if @role(who).spouse is some(spouse) {
      spouse != who and @role(spouse).spouse == who and @role(who).condition != :ghost
    }
  }
}

pub spec fn World.hearts_make_sense(self) -> Bool {
  every who: Singer { is_one_heart(@role(who).desires, who) }
}

// Nobody loves or hates themselves, loves two at once, or loves and hates the same character.
spec fn is_one_heart(desires: [Desire], owner: Singer) -> Bool {
  not desires.has(:love(owner)) and not desires.has(:revenge(owner)) and every one: Singer {
    if desires.has(:love(one)) {
      not desires.has(:revenge(one))
        and every other: Singer { other == one or not desires.has(:love(other)) }
    }
  }
}

pub fn World.unmet_desires(self, who: Singer) -> List<Desire> {
  @role(who).desires.filter(desire => not @has_won(who, desire))
}

// A heart has room for one love and one grudge, and never for the same character.
pub table displaces(newer: Desire, older: Desire) -> Bool {
  :love(a)    | :revenge(b) => a == b
  :revenge(a) | :love(b)    => a == b
  :love(_)    | :love(_)    => true
  :revenge(_) | :revenge(_) => true
  :throne     | :throne     => true
  _           | _           => false
}

pub spec fn World.differs_only_in_desires(self, other: World) -> Bool {
  self == World { ..other, roles: @roles } and every who: Singer {
    @role(who) == Role { ..other.role(who), desires: @role(who).desires }
  }
}

// Gives a character a new ruling passion. A ghost is past caring.
pub fn World.kindle(edit self, who: Singer, desire: Desire) {
  claim @differs_only_in_desires(old self)
  claim every anyone: Singer {
    every wish: Desire {
      had = (old self).wants(anyone, wish)
      is_moved = anyone == who and @role(who).condition != :ghost
      @wants(anyone, wish)
        == if is_moved {
          wish == desire or (had and not consequences.clashes(desire, wish))
        } else {
          had
        }
    }
  }

  claim if old @makes_sense() and desire.object() != who { @makes_sense() }

  edit role = @role(who)
  if role.condition == :ghost { return }
  role.desires.retain(older => not displaces(desire, older))
  role.desires.insert(0, desire)
}

pub fn World.end_marriage(edit self, who: Singer) {
  claim if old @makes_sense() { @makes_sense() }

  spouse = @spouse(who) else return
  @role(spouse).spouse = none
  @role(who).spouse = none
}

// If this character wears the crown, it passes to a spouse who's free to take it, or to nobody.
pub fn World.dethrone(edit self, who: Singer) {
  if @monarch != who { return }
  @monarch = if @spouse(who) is some(heir) and @is_here(heir, :free) { heir } else { none }
}

pub fn World.drop_props(edit self, who: Singer) {
  claim self == World { ..old self, holders: @holders }
  claim every prop: Prop {
    owner = (old self).holder(prop)
    @holder(prop) == if owner == who { none } else { owner }
  }

  for edit holder in @holders {
    if holder == who { holder = none }
  }
}

// What follows a death, whether it's real or supposed.
pub fn World.mourn(edit self, who: Singer) {
  spec widow = old @spouse(who)
  spec heir = if widow is some(other) and (old self).is_here(other, :free) { widow } else { none }
  claim @monarch == if old @monarch == who { heir } else { old @monarch }
  claim @favorite == if old @favorite == who { none } else { old @favorite }
  claim every anyone: Singer {
    was = (old self).role(anyone)
    spouse = if anyone == who or widow == anyone { none } else { was.spouse }
    @role(anyone) == Role { ..was, spouse, desires: @role(anyone).desires }
  }

  claim every anyone: Singer {
    every wish: Desire {
      @wants(anyone, wish) == ((old self).wants(anyone, wish) and wish != :love(who))
    }
  }

  claim if old @makes_sense() { @makes_sense() and @monarch != who and @spouse(who) is none }

  @dethrone(who)
  @end_marriage(who)
  if @favorite == who { @favorite = none }
  for edit role in @roles { role.desires.retain(desire => desire != :love(who)) }
}
