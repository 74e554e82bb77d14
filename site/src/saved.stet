// What's kept in the browser. A race is saved as its moves, and is played again through the rules
// when it's loaded, so no saved text can put it in a state that the rules don't allow.
import json { Json }
import ./rules/history { History }
import ./rules/race { Move }
import ./setup { Setup }

pub data SavedRace { setup: Setup = Setup {}, moves: List<Move> = [] }
pub SavedRace is Json { setup as "lineup" }

pub fn SavedRace.replay(self) -> History {
  // Whatever was saved, the race begins at the start of the chosen fence, and no move is made up.
  claim result.start() == @setup.start()
  claim every step in result.steps { @moves.has(step.move) }

  // It's still on the fence that was saved with it.
  claim result.now.fence == @setup.course.fence()

  // A race that was saved comes back just as it was, with every step and any dice that are waiting.
  claim every original: History {
    if @is_save_of(original) { result == original }
  }

  var history = History(@setup.start())
  for at, move in @moves {
    invariant history.start() == @setup.start()
    invariant every step in history.steps { @moves.has(step.move) }
    invariant every original: History {
      if @is_save_of(original) { history.steps == original.steps[..at] }
    }

    history.play(move)
  }

  history
}

pub spec fn SavedRace.is_save_of(self, history: History) -> Bool {
  history.start() == @setup.start() and @moves == history.steps.map(step => step.move)
}

test "a save reads back from its text" (saved: SavedRace) {
  expect json.try_decode<SavedRace>(json.encode(saved)) == saved
}
