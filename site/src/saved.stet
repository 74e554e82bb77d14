// What's kept in the browser. A race is saved as its moves, and is played again through the rules
// when it's loaded, so no saved text can put it in a state that the rules don't allow.
import json { Json }
import ./rules/history { History }
import ./rules/race { Move }
import ./setup { Setup }

pub data SavedRace { lineup: Setup = Setup {}, moves: List<Move> = [] }
pub SavedRace is Json

pub fn SavedRace.replay(self) -> History {
  // Whatever was saved, the race begins at the start of the chosen fence, and no move is made up.
  claim result.start() == @lineup.start()
  claim every step in result.steps { @moves.has(step.move) }

  // It's still on the fence that was saved with it.
  claim result.now.fence == @lineup.course.fence()

  // A race that was saved comes back just as it was, with every step and any dice that are waiting.
  claim every original: History {
    if @is_save_of(original) { result == original }
  }

  var played = History(@lineup.start())
  for at, move in @moves {
    invariant played.start() == @lineup.start()
    invariant every step in played.steps { @moves.has(step.move) }
    invariant every original: History {
      if @is_save_of(original) { played.steps == original.steps[..at] }
    }

    played.play(move)
  }

  played
}

pub spec fn SavedRace.is_save_of(self, played: History) -> Bool {
  played.start() == @lineup.start() and @moves == played.steps.map(step => step.move)
}

test "a save reads back from its text" (saved: SavedRace) {
  expect json.try_decode<SavedRace>(json.encode(saved)) == saved
}
