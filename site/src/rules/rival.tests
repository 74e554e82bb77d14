import ../helpers { extreme_fences, rule_of_thumb }
import ./course { Course }
import ./fence { Fence }
import ./kangaroo { Kangaroo, resting_at }

test "at the same post, the rival rests when it leads and gambles when it trails" {
  odds = Odds(Course.rabbit.fence())
  mover = Kangaroo { post: 22, last_rest: 0, spring: 6 }
  expect prefers_rest(odds, Standing { mover, waiting_at: 0 })
  expect not prefers_rest(odds, Standing { mover, waiting_at: 58 })
}

test "the rival passes up a six that would land it in a ditch" {
  standing = Standing { mover: resting_at(0), waiting_at: 0 }
  expect best_slot(Odds(Fence(".....~~...")), standing, [6, 4, 5]) == 1
}

test "the rival goes straight home, even if a shorter hop is just as sure" {
  standing = Standing { mover: resting_at(0), waiting_at: 0 }
  expect best_slot(Odds(Fence(".....")), standing, [4, 5, 1]) == 1
}

test "the rival only makes legal moves, and beats a sensible rule of thumb"
    with Cup = cup.FairCup {} {
  fence = Course.rabbit.fence()
  odds = Odds(fence)
  var wins = 0
  for number in 0..400 {
    var race = Race(fence, if number % 2 == 0 { :red } else { :blue })
    while race.winner() is none {
      move = if race.turn == :blue { next_move(odds, race) } else { rule_of_thumb(race) }
      expect race.play(move)
    }

    if race.winner() == :blue { wins += 1 }
  }

  expect wins > 300
}

test "the rival gets home on the most extreme fences that can be built" with Cup = cup.FairCup {} {
  set_time_limit(120s)
  for fence in extreme_fences() {
    odds = Odds(fence)
    var race = Race(fence, :blue)
    for _ in 0..2000 {
      if race.winner() is none { expect race.play(next_move(odds, race)) }
    }

    expect race.winner() is not none
  }
}
