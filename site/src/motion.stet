// What the page is acting out at the moment. The move itself has already been made.
import ./rules/dice { Slot }

pub type Motion = still | rolling | hopping(Slot) | sinking(Slot) | dozing

pub fn Motion.hides_result(self) -> Bool { self is :hopping(_) | :sinking(_) | :dozing }

pub fn Motion.kept_slot(self) -> Slot? {
  match self {
    :hopping(slot) | :sinking(slot) => slot
    else => none
  }
}
