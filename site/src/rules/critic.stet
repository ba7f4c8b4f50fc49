// The critic, who comes each night hoping to see three things when the curtain falls.
import ./cast { Singer }
import ./season { Night }
import ./world { World }

pub type Wish =
  | crowned(Singer)
  | married(Singer, Singer)
  | dead(Singer)
  | jailed(Singer)
  | haunted(Singer)
  | empty_throne
  | no_ghosts

pub fn Wish.is_granted(self, world: World) -> Bool {
  match self {
    :crowned(who) => world.monarch == who
    :married(one, other) => world.spouse(one) == other
    :dead(who) => world.is_here(who, :ghost)
    :jailed(who) => world.is_here(who, :jailed)
    :haunted(who) => world.roles.any(role => role.haunting == who)
    :empty_throne => world.monarch is none
    :no_ghosts => not Singer.all.any(who => world.is_here(who, :ghost))
  }
}

pub table wishes(night: Night) -> List<Wish> {
  :monday    => [:married(:zuppo, :dolcina), :crowned(:dolcina), :no_ghosts]
  :tuesday   => [:married(:forchetta, :mestolo), :dead(:coltello), :crowned(:mestolo)]
  :wednesday => [:crowned(:meringa), :dead(:coltello), :haunted(:forchetta)]
  :thursday  => [:crowned(:coltello), :married(:forchetta, :meringa), :no_ghosts]
  :friday    => [:married(:mestolo, :meringa), :jailed(:zuppo), :crowned(:mestolo)]
  :saturday  => [:dead(:mestolo), :haunted(:zuppo), :empty_throne]
  :sunday    => [:married(:dolcina, :coltello), :married(:forchetta, :mestolo), :crowned(:coltello)]
}

pub fn stars(night: Night, world: World) -> Int {
  wishes(night).count(wish => wish.is_granted(world))
}
