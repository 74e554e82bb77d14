// What's kept in the browser. A race is saved as its moves, and is played again through the rules
// when it's loaded, so no saved text can put it in a state that the rules don't allow.
import json { Json }
import ./rules/history { History }
import ./rules/race { Move }
import ./setup { Setup }

pub data SavedRace { lineup: Setup = Setup {}, moves: List<Move> = [] }
pub SavedRace is Json

pub fn SavedRace.replay(self) -> History {
  var played = History(@lineup.start())
  for move in @moves { played.play(move) }

  played
}
