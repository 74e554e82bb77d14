// Looks back over a race, and judges each call by what could be known when it was made.
import ./chance { Chance, one_percent }
import ./history { Step }
import ./odds { Odds, Outlook }
import ./race { Race, Side }

// Nobody is faulted for a call that was closer than this.
const toss_up_margin = one_percent / 2

pub type Outcome = landed | fell | rested

pub table Verdict | label: Str               | is_sound: Bool {
  paid_off        | "Worth it"               | true
  unlucky         | "Worth it, but splashed" | true
  got_away        | "Got away with it"       | false
  reckless        | "Not worth it"           | false
  wise_rest       | "Wise rest"              | true
  too_careful     | "Too careful"            | false
  toss_up         | "A toss-up"              | true
}

// One choice between hopping on and resting. `step` is its place among the race's steps.
pub data Gamble { key number: Int, step: Int, race: Race, outlook: Outlook, outcome: Outcome }

// How much better hopping was than resting. It's negative if resting was better.
pub fn Gamble.edge(self) -> Int { @outlook.if_hopping - @outlook.if_resting }

// How much of its chance of winning the kangaroo gave up by this call.
pub fn Gamble.cost(self) -> Int {
  spec taken = if @outcome == :rested { @outlook.if_resting } else { @outlook.if_hopping }
  claim result == max(@outlook.if_hopping, @outlook.if_resting) - taken

  max(0, if @outcome == :rested { @edge() } else { -@edge() })
}

pub fn Gamble.verdict(self) -> Verdict {
  // A call is faulted just when it cost half a point or more, however the dice then fell.
  claim result.is_sound == (@cost() * 200 < chance.certain)

  if @edge().abs() < toss_up_margin { :toss_up } else { clear_verdict(@outcome, @edge() > 0) }
}

table clear_verdict(outcome: Outcome, was_hopping_better: Bool) -> Verdict {
  :landed | true  => :paid_off
  :fell   | true  => :unlucky
  :rested | true  => :too_careful
  :landed | false => :got_away
  :fell   | false => :reckless
  :rested | false => :wise_rest
}

// The first hop of a turn isn't among these, since there's no choice about it.
pub fn gambles(odds: Odds, steps: [Step]) -> List<Gamble> {
  var found = List<Gamble>()
  for at, step in steps {
    if not step.before.allows(:rest) { continue }
    outcome = outcome_of(step, steps.get(at + 1)) else continue
    outlook = odds.outlook(step.before.standing)
    found.push(Gamble { number: found.size + 1, step: at, race: step.before, outlook, outcome })
  }

  found
}

// A roll has no outcome until the next step keeps one of its dice.
fn outcome_of(step: Step, next: read Step?) -> Outcome? {
  if step.move is :rest { return :rested }
  if (try next).after.turn == step.before.turn { :landed } else { :fell }
}

// What moved one side's chance of winning during its own turns.
pub data Tally { calls: Int, sound_calls: Int, lost_by_calls: Int, lost_by_picks: Int, luck: Int }

pub fn tally(odds: Odds, steps: [Step], side: Side) -> Tally {
  calls = gambles(odds, steps).filter(gamble => gamble.race.turn == side)
  own = steps.filter(step => step.before.turn == side)
  Tally {
    calls: calls.size,
    sound_calls: calls.count(gamble => gamble.verdict().is_sound),
    lost_by_calls: calls.sum(gamble => gamble.cost()),
    lost_by_picks: own.filter(step => step.move is :keep(_)).sum(step => cost_of_pick(odds, step)),
    luck: own.filter(step => step.move is :roll(_)).sum(step => luck_of_roll(odds, step)),
  }
}

fn cost_of_pick(odds: Odds, step: Step) -> Int {
  odds.of_winning(step.before, step.before.turn) - odds.of_winning(step.after, step.before.turn)
}

// A roll is compared with the average roll, so that a poor call to hop doesn't pass for bad luck.
fn luck_of_roll(odds: Odds, step: Step) -> Int {
  odds.of_winning(step.after, step.before.turn) - odds.outlook(step.before.standing).if_hopping
}

// One side's chance of winning before each step, and after the last.
pub fn swings(odds: Odds, steps: [Step], side: Side) -> List<Chance> {
  last = steps.last() else return []
  steps.map(step => odds.of_winning(step.before, side)) + [odds.of_winning(last.after, side)]
}
