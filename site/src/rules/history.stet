// A race, with every move that led to it.
import ./race { Move, Race }

pub data Step { before: Race, move: Move, after: Race }

pub type History { pub readonly steps: List<Step>, pub readonly now: Race }

pub fn History.new(start: Race) -> History { History { steps: [], now: start } }

// A move that the rules don't allow is ignored.
pub fn History.play(edit self, move: Move) {
  var after = copy @now
  if not after.play(move) { return }
  @steps.push(Step { before: @now, move, after })
  @now = after
}
