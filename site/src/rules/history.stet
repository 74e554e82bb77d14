// A race, with every move that led to it.
import ./race { Move, Race, follows_rules, is_legal }

pub data Step { before: Race, move: Move, after: Race }

pub type History { pub readonly steps: List<Step>, pub readonly now: Race }
  claim is_fair_record(@steps)
  claim if @steps.last() is some(step) { step.after == @now }

// Each step is a legal move that had the effect that the rules give it, and nothing happened
// between two steps.
pub spec fn is_fair_record(steps: [Step]) -> Bool {
  are_by_the_rules = every step in steps {
    is_legal(step.before, step.move) and follows_rules(step.before, step.move, step.after)
  }

  are_by_the_rules and every at in 1..steps.size { steps[at].before == steps[at - 1].after }
}

pub fn History.new(start: Race) -> History {
  claim result.steps.is_empty() and result.now == start

  History { steps: [], now: start }
}

pub spec fn History.start(self) -> Race {
  if @steps.is_empty() { @now } else { @steps[0].before }
}

// A move that the rules don't allow is ignored.
pub fn History.play(edit self, move: Move) {
  claim is_after_playing(old self, move, self)

  var after = copy @now
  if not after.play(move) { return }
  @steps.push(Step { before: @now, move, after })
  @now = after
}

// A legal move is recorded once, after the earlier steps, which stay as they were.
pub spec fn is_after_playing(before: History, move: Move, after: History) -> Bool {
  if not is_legal(before.now, move) { return after == before }
  after.steps == before.steps + [Step { before: before.now, move, after: after.now }]
    and follows_rules(before.now, move, after.now)
}
