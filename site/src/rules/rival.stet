// How the page plays. These functions can't roll dice, and `plan` isn't shown any.
import ./dice { Roll, Slot }
import ./odds { Odds }
import ./race { Standing }

pub type Plan = hop | rest

pub fn plan(odds: Odds, standing: Standing) -> Plan {
  spec chances = odds.outlook(standing)

  // It rests when that's allowed and its chances favor it, and never otherwise. On a tie it hops.
  claim (result == :rest)
    == (standing.mover.spring is not none and chances.if_resting > chances.if_hopping)

  if standing.mover.spring is none { return :hop }
  outlook = odds.outlook(standing)
  if outlook.if_hopping >= outlook.if_resting { :hop } else { :rest }
}

pub fn pick(odds: Odds, standing: Standing, roll: Roll) -> Slot {
  // It never leaves a die that it rates higher than the one it keeps.
  claim every die in roll {
    odds.if_keeping(standing, die) <= odds.if_keeping(standing, roll[result])
  }

  var best: Slot = 0
  for slot in 1..3 {
    if odds.if_keeping(standing, roll[slot]) > odds.if_keeping(standing, roll[best]) { best = slot }
  }

  best
}
