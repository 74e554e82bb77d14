// Looks back over a race, and judges each call by what could be known when it was made.
import ./chance { Chance, one_percent }
import ./history { History, Step }
import ./odds { Odds, Outlook }
import ./race { Race, Side, is_legal }

// Nobody is faulted for a call that was closer than this.
const toss_up_margin = one_percent / 2

pub type Outcome = landed | fell | rested

pub table Verdict | label: Str               | is_sound: Bool {
  paid_off        | "Worth it"               | true
  unlucky         | "Worth it, but splashed" | true
  got_away        | "Got away with it"       | false
  reckless        | "Not worth it"           | false
  wise_rest       | "Wise rest"              | true
  too_careful     | "Too careful"            | false
  toss_up         | "A toss-up"              | true
}

// One choice between hopping on and resting. `step` is its place among the race's steps.
pub data Gamble { key number: Int, step: Int, race: Race, outlook: Outlook, outcome: Outcome }

// How much better hopping was than resting. It's negative if resting was better.
pub fn Gamble.edge(self) -> Int {
  claim @outlook.if_resting + result == @outlook.if_hopping

  @outlook.if_hopping - @outlook.if_resting
}

// How much of its chance of winning the kangaroo gave up by this call.
pub fn Gamble.cost(self) -> Int {
  spec taken = if @outcome == :rested { @outlook.if_resting } else { @outlook.if_hopping }
  claim result == max(@outlook.if_hopping, @outlook.if_resting) - taken

  max(0, if @outcome == :rested { @edge() } else { -@edge() })
}

pub fn Gamble.verdict(self) -> Verdict {
  // A call is faulted just when it cost half a point or more, however the dice then fell.
  claim result.is_sound == (@cost() * 200 < chance.certain)

  // It's a toss-up just when the two chances were closer than that, whichever was chosen.
  claim (result == :toss_up) == (@edge().abs() * 200 < chance.certain)

  // No verdict tells of something that didn't happen.
  claim if result is :paid_off | :got_away { @outcome == :landed }
  claim if result is :unlucky | :reckless { @outcome == :fell }
  claim if result is :wise_rest | :too_careful { @outcome == :rested }

  if @edge().abs() < toss_up_margin { :toss_up } else { clear_verdict(@outcome, @edge() > 0) }
}

table clear_verdict(outcome: Outcome, was_hopping_better: Bool) -> Verdict {
  :landed | true  => :paid_off
  :fell   | true  => :unlucky
  :rested | true  => :too_careful
  :landed | false => :got_away
  :fell   | false => :reckless
  :rested | false => :wise_rest
}

// The first hop of a turn isn't among these, since there's no choice about it.
pub fn gambles(odds: Odds, history: History) -> List<Gamble> {
  // Each call is there, and nothing else is.
  claim every at in 0..history.steps.size {
    if is_call(history.steps, at) {
      any gamble in result { gamble.step == at }
    }
  }

  claim every gamble in result { is_call(history.steps, gamble.step) }

  // They're in order, so none is there twice, and they're numbered from 1.
  claim every at in 1..result.size { result[at - 1].step < result[at].step }
  claim every at, gamble in result { gamble.number == at + 1 }

  // Each has the race and the odds from before its dice fell, and says what then happened.
  claim every gamble in result {
    gamble.race == history.steps[gamble.step].before
      and gamble.race.roll is none
      and gamble.outlook == odds.outlook(gamble.race.standing)
  }

  claim every gamble in result { ended_as(history.steps, gamble.step, gamble.outcome) }

  steps = history.steps
  var found = List<Gamble>()
  for at, step in steps {
    if not step.before.allows(:rest) { continue }
    outcome = outcome_of(step, steps.get(at + 1)) else continue
    outlook = odds.outlook(step.before.standing)
    found.push(Gamble { number: found.size + 1, step: at, race: step.before, outlook, outcome })
  }

  found
}

// A roll has no outcome until the next step keeps one of its dice.
fn outcome_of(step: Step, next: read Step?) -> Outcome? {
  if step.move is :rest { return :rested }
  if (try next).after.turn == step.before.turn { :landed } else { :fell }
}

// The kangaroo was free to rest, and either did so or has finished the hop that it chose instead.
spec fn is_call(steps: [Step], at: Int) -> Bool {
  0 <= at < steps.size
    and is_legal(steps[at].before, :rest)
    and (steps[at].move is :rest or at + 1 < steps.size)
}

// This goes by where the kept die led, while the code goes by whose turn came next.
spec fn ended_as(steps: [Step], at: Int, outcome: Outcome) -> Bool {
  step = steps.get(at) else return false
  :roll(roll) = step.move else return step.move is :rest and outcome == :rested
  some(:keep(slot)) = steps.get(at + 1)?.move else return false
  mover = step.before.standing.mover
  reached = mover.post + (mover.spring else 0) + roll[slot]
  is_wet = reached < step.before.fence.finish() and step.before.fence.is_ditch(reached)
  outcome == if is_wet { :fell } else { :landed }
}

// What moved one side's chance of winning during its own turns.
pub data Tally { calls: Int, sound_calls: Int, lost_by_calls: Int, lost_by_picks: Int, luck: Int }

pub fn tally(odds: Odds, history: History, side: Side) -> Tally {
  // The card counts this side's gambles in the chart, and none of the other's.
  spec charted = gambles(odds, history)
  claim result.calls == charted.count(gamble => gamble.race.turn == side)
  claim result.sound_calls
    == charted.count(gamble => gamble.race.turn == side and gamble.verdict().is_sound)

  calls = gambles(odds, history).filter(gamble => gamble.race.turn == side)
  own = history.steps.filter(step => step.before.turn == side)
  Tally {
    calls: calls.size,
    sound_calls: calls.count(gamble => gamble.verdict().is_sound),
    lost_by_calls: calls.sum(gamble => gamble.cost()),
    lost_by_picks: own.filter(step => step.move is :keep(_)).sum(step => cost_of_pick(odds, step)),
    luck: own.filter(step => step.move is :roll(_)).sum(step => luck_of_roll(odds, step)),
  }
}

fn cost_of_pick(odds: Odds, step: Step) -> Int {
  odds.of_winning(step.before, step.before.turn) - odds.of_winning(step.after, step.before.turn)
}

// A roll is compared with the average roll, so that a poor call to hop doesn't pass for bad luck.
fn luck_of_roll(odds: Odds, step: Step) -> Int {
  odds.of_winning(step.after, step.before.turn) - odds.outlook(step.before.standing).if_hopping
}

// One side's chance of winning before each step, and after the last.
pub fn swings(odds: Odds, steps: [Step], side: Side) -> List<Chance> {
  last = steps.last() else return []
  steps.map(step => odds.of_winning(step.before, side)) + [odds.of_winning(last.after, side)]
}
