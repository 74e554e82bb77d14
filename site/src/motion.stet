// A move is acted out before it's played. This is what's being acted out at the moment.
import ./rules/dice { Slot }

pub type Motion = still | rolling | hopping(Slot) | sinking(Slot) | dozing

pub fn Motion.kept_slot(self) -> Slot? {
  match self {
    :hopping(slot) | :sinking(slot) => slot
    else => none
  }
}
