// How Joey plays: short hops, and a rest when the next hop looks bad and the odds agree.
import ./cup { Cup }
import ./dice { Die, Roll, Slot }
import ./odds { Odds }
import ./race { Move, Race }

// Where a die leads, from Joey's first choice to its last.
type Ground = home | firm | ditch

pub fn next_move(odds: Odds, race: Race) -> Move {
  require race.winner() is none
  claim race.allows(result)

  // It rests when it may, over half of all rolls are three ditches and its chances favor resting,
  // and never otherwise. Five wet faces make that 125 rolls of the 216, and four make it 64.
  spec wet_faces = [1, 2, 3, 4, 5, 6].count(die => is_wet(race, die))
  spec outlook = odds.outlook(race.standing)
  claim (result is :rest)
    == (race.allows(:rest) and wet_faces >= 5 and outlook.if_resting > outlook.if_hopping)

  // It only takes dice from the cup once it has decided to hop, and it has to play those very dice.
  claim before Cup.roll() { last prefers_rest returned false }
  claim Cup.roll.calls.size == if result is :roll(_) { 1 } else { 0 }
  claim if result is :roll(roll) { Cup.roll returned roll }

  claim if result is :keep(slot) and race.roll is some(roll) { is_joeys_pick(race, roll, slot) }

  // It never jumps into a ditch that another die would have missed.
  claim if result is :keep(slot) and race.roll is some(roll) and is_wet(race, roll[slot]) {
    every die in roll { is_wet(race, die) }
  }

  if race.roll is some(roll) { return :keep(shortest_slot(race, roll)) }
  if prefers_rest(odds, race) { :rest } else { :roll(Cup.roll()) }
}

fn prefers_rest(odds: Odds, race: Race) -> Bool {
  is_risky = race.standing.mover.doomed_rolls(race.fence) * 2 > dice.possible_rolls
  outlook = odds.outlook(race.standing)
  race.allows(:rest) and is_risky and outlook.if_resting > outlook.if_hopping
}

fn shortest_slot(race: Race, roll: Roll) -> Slot {
  var best: Slot = 0
  for slot in 1..3 {
    if rank(race, roll[slot]) < rank(race, roll[best]) { best = slot }
  }

  best
}

// The ground counts first, and then the size of the die. Lower is better.
fn rank(race: Race, die: Die) -> (Int, Die) { (Int(ground_for(race, die)), die) }

fn ground_for(race: Race, die: Die) -> Ground {
  post = race.standing.mover.landing(die)
  if post >= race.fence.finish() {
    :home
  } else if race.fence.is_ditch(post) {
    :ditch
  } else {
    :firm
  }
}

// The choice of a die as README.md gives it, written without the code that makes it.
spec fn is_joeys_pick(race: Race, roll: Roll, slot: Slot) -> Bool {
  kept = roll[slot]
  is_leftmost = every earlier in 0..slot { roll[earlier] != kept }
  if not is_leftmost { return false }
  if roll.any(die => is_home(race, die)) {
    return is_home(race, kept) and roll.all(die => kept <= die or not is_home(race, die))
  }

  if roll.any(die => not is_wet(race, die)) {
    return not is_wet(race, kept) and roll.all(die => kept <= die or is_wet(race, die))
  }

  roll.all(die => kept <= die)
}

spec fn is_home(race: Race, die: Die) -> Bool {
  mover = race.kangaroo(race.turn)
  mover.post + (mover.spring else 0) + die >= race.fence.finish()
}

spec fn is_wet(race: Race, die: Die) -> Bool {
  mover = race.kangaroo(race.turn)
  not is_home(race, die) and race.fence.is_ditch(mover.post + (mover.spring else 0) + die)
}
