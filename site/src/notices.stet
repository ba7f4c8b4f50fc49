// What the player is told was lost in loading. Either kind of notice shows for as long as its loss
// stands, unless it's dismissed.
import ./evening
import ./rules/opera { Move }
import ./rules/season { Night }
import ./saves

pub type Loss = unreadable | cut_short(Night)

pub live current: Loss? = [Loss.unreadable, :cut_short(evening.performance.night)].first_where(
  loss => stands(loss) and @dismissed.get(loss) != remains_of(loss)
)

// Only the night on stage is asked about. A move in any tab saves just what's on stage, and so ends
// either loss.
fn stands(loss: Loss) -> Bool {
  match loss {
    :unreadable => @was_unreadable
    :cut_short(_) => remains_of(loss).size > evening.performance.moves().size
  }
}

// Each dismissed loss is kept with what then remained, so that other damage gets a new notice.
var dismissed = Map<Loss, List<Move?>>()

fn remains_of(loss: Loss) -> List<Move?> {
  match loss {
    :unreadable => []
    :cut_short(night) => saves.moves_on(night, evening.saved)
  }
}

pub fn dismiss(loss: Loss) { @dismissed[loss] = remains_of(loss) }

// From now on, even the same damage is news again.
pub fn forget_dismissal(loss: Loss) { @dismissed.swap_remove(loss) }

// Whether the save has been found unreadable since the last move. The save itself can't tell,
// since choosing a night makes it readable again.
var was_unreadable = false

task watch_the_save {
  restart on evening.is_unreadable, evening.saved.moves.is_empty()

  if not evening.saved.moves.is_empty() {
    @was_unreadable = false
  } else if evening.is_unreadable {
    @was_unreadable = true
    forget_dismissal(:unreadable)
  }
}
