import json { Json }
import storage

data Preferences { shows_odds: Bool = false }
Preferences is Json

live kept = storage.slot("preferences", Preferences {})

pub live shows_odds = @kept.value.shows_odds

pub fn toggle_odds() { @kept.change(it => it.shows_odds = not it.shows_odds) }
