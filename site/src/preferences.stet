import json { Json }
import storage

data Preferences { shows_odds: Bool = false, has_sound: Bool = false }
Preferences is Json

live kept = storage.slot("preferences", Preferences {})

pub live shows_odds = @kept.value.shows_odds
pub live has_sound = @kept.value.has_sound

pub fn toggle_odds() { @kept.change(it => it.shows_odds = not it.shows_odds) }

pub fn toggle_sound() { @kept.change(it => it.has_sound = not it.has_sound) }
