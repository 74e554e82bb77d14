import random
import ./course { Course }

fn fraction(chance: Int) -> F64 { F64(chance) / F64(certain) }

fn is_close(chance: Chance, expected: F64) -> Bool {
  (fraction(chance) - expected).abs() < 0.000001
}

test "where only a six gets over the ditch, the chances match the ones worked out by hand" {
  fence = Fence(".~~~~~")
  six = 91.0 / 216.0

  // The first to hop wins with a six, or else becomes the second: p = six + (1 − six)(1 − p).
  first = 1.0 / (2.0 - six)
  expect is_close(Odds(fence).of_winning(Race(fence, :blue), :blue), first)
  expect is_close(Odds(fence).of_winning(Race(fence, :blue), :red), 1.0 - first)
}

fn after(take race: Race, move: race.Move) -> Race {
  expect race.play(move)
  race
}

// A slow model of one hop. It plays each face through the real rules, and tries all 216 rolls.
fn hop_by_every_roll(odds: Odds, race: Race) -> F64 {
  by_face = dice.faces.map(die => {
    odds.of_winning(after(after(race, :roll([die, die, die])), :keep(0)), race.turn)
  })

  var total = 0
  for first in by_face {
    for second in by_face {
      for third in by_face { total += max(first, max(second, third)) }
    }
  }

  fraction(total) / 216.0
}

// The true chances are the only ones that agree in this way with those that are one move later.
test "each chance agrees with the chances that the rules lead to" {
  fence = each(Course.paddock, :rabbit, :dingo).fence()
  odds = Odds(fence)
  var race = Race(fence, :red), generator = random.new(1)
  for _ in 0..1000 {
    if race.winner() is not none { race = Race(fence, :blue) }
    outlook = odds.outlook(race.standing)
    expect is_close(outlook.if_hopping, hop_by_every_roll(odds, race))
    if race.allows(:rest) {
      expect is_close(outlook.if_resting, fraction(odds.of_winning(after(race, :rest), race.turn)))
      expect odds.of_winning(race, race.turn) == max(outlook.if_hopping, outlook.if_resting)
      if generator.below(2) == 0 { race = after(race, :rest) }
    }

    race = after(after(race, :roll([Die(generator.below(6) + 1), 1, 1])), :keep(0))
  }
}

// These figures come from a separate program, which tried every roll from every state of the race
// over and over until nothing changed.
test "the Rabbit Fence's chances match ones that were worked out another way" {
  odds = Odds(Course.rabbit.fence())
  known = [
    (Kangaroo { post: 6, last_rest: 0, spring: 6 }, 0, 0.5348384, 0.4491504),
    (Kangaroo { post: 22, last_rest: 0, spring: 6 }, 0, 0.6113813, 0.6472731),
    (Kangaroo { post: 42, last_rest: 22, spring: 3 }, 44, 0.5305359, 0.5787057),
    (Kangaroo { post: 47, last_rest: 44, spring: 1 }, 22, 0.7274037, 0.6297499),
  ]

  for (mover, waiting_at, if_hopping, if_resting) in known {
    outlook = odds.outlook(Standing { mover, waiting_at })
    expect is_close(outlook.if_hopping, if_hopping) and is_close(outlook.if_resting, if_resting)
  }
}
