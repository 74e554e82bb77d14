// How Boomer plays: always the move with the best calculated chance.
import ./cup { Cup }
import ./dice { Roll, Slot }
import ./odds { Odds }
import ./race { Move, Race, Standing }

pub fn next_move(odds: Odds, race: Race) -> Move {
  require race.winner() is none
  claim race.allows(result)

  // It rests when it may and its chances favor resting, and never otherwise. On a tie it hops.
  spec outlook = odds.outlook(race.standing)
  claim (result is :rest) == (race.allows(:rest) and outlook.if_resting > outlook.if_hopping)

  // It only takes dice from the cup once it has decided to hop, and it has to play those very dice.
  claim before Cup.roll() { last prefers_rest returned false }
  claim Cup.roll.calls.size == if result is :roll(_) { 1 } else { 0 }
  claim if result is :roll(roll) { Cup.roll returned roll }

  // It never leaves a die that it rates higher than the one it keeps.
  claim if result is :keep(slot) and race.roll is some(roll) {
    every die in roll {
      odds.if_keeping(race.standing, die) <= odds.if_keeping(race.standing, roll[slot])
    }
  }

  if race.roll is some(roll) { return :keep(best_slot(odds, race.standing, roll)) }
  if prefers_rest(odds, race) { :rest } else { :roll(Cup.roll()) }
}

fn prefers_rest(odds: Odds, race: Race) -> Bool {
  outlook = odds.outlook(race.standing)
  race.allows(:rest) and outlook.if_resting > outlook.if_hopping
}

// A tie goes to the higher die, so that Boomer doesn't dawdle when it's sure to win.
fn best_slot(odds: Odds, standing: Standing, roll: Roll) -> Slot {
  var best: Slot = 0
  for slot in 1..3 {
    gain = odds.if_keeping(standing, roll[slot]) - odds.if_keeping(standing, roll[best])
    if gain > 0 or (gain == 0 and roll[slot] > roll[best]) { best = slot }
  }

  best
}
