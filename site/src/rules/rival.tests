import random
import ./course { Course }
import ./dice { Die }
import ./fence { Fence }
import ./kangaroo { Kangaroo, resting_at }
import ./race { Move, Race }

test "at the same post, the rival rests when it leads and gambles when it trails" {
  odds = Odds(Course.rabbit.fence())
  mover = Kangaroo { post: 22, last_rest: 0, spring: 6 }
  expect plan(odds, Standing { mover, waiting_at: 0 }) == :rest
  expect plan(odds, Standing { mover, waiting_at: 58 }) == :hop
}

test "the rival passes up a six that would land it in a ditch" {
  standing = Standing { mover: resting_at(0), waiting_at: 0 }
  expect pick(Odds(Fence(".....~~...")), standing, [6, 4, 5]) == 1
}

// Someone who keeps the highest safe die, and rests once 15 posts are at stake.
fn rule_of_thumb(race: Race, next_roll: Roll) -> Move {
  mover = race.standing.mover
  roll = race.roll else return if mover.stake() >= 15 { :rest } else { :roll(next_roll) }
  highest_safe = roll.filter(die => not race.fence.is_ditch(mover.landing(die))).max() else roll[0]
  :keep(roll.find(highest_safe) else panic("it came from the roll"))
}

fn rival_move(odds: Odds, race: Race, next_roll: Roll) -> Move {
  if race.roll is some(roll) { return :keep(pick(odds, race.standing, roll)) }
  if plan(odds, race.standing) == :rest { :rest } else { :roll(next_roll) }
}

test "the rival only makes legal moves, and beats a sensible rule of thumb" {
  fence = Course.rabbit.fence()
  odds = Odds(fence)
  var generator = random.new(7), wins = 0
  for number in 0..400 {
    var race = Race(fence, if number % 2 == 0 { :red } else { :blue })
    while race.winner() is none {
      var roll: Roll = [1, 1, 1]
      for edit die in roll { die = Die(generator.below(6) + 1) }
      move = if race.turn == :blue {
        rival_move(odds, race, roll)
      } else {
        rule_of_thumb(race, roll)
      }

      expect race.play(move)
    }

    if race.winner() == :blue { wins += 1 }
  }

  expect wins > 300
}
