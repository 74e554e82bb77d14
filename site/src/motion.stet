// What the page is acting out at the moment. A hop or a rest only counts once that's over.
import ./rules/dice { Slot }

pub type Motion = still | rolling | hopping(Slot) | sinking(Slot) | dozing

pub fn Motion.kept_slot(self) -> Slot? {
  match self {
    :hopping(slot) | :sinking(slot) => slot
    else => none
  }
}
