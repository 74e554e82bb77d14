import random
import ./course { Course }
import ./dice { Roll }
import ./fence { Fence }
import ./history { History }
import ./race { Move }

fn history_of(fence: Fence, moves: [Move]) -> History {
  var history = History(Race(fence, :red))
  for move in moves { history.play(move) }

  history
}

fn verdicts(moves: [Move]) -> List<Verdict> {
  fence = Course.rabbit.fence()
  gambles(Odds(fence), history_of(fence, moves)).map(gamble => gamble.verdict())
}

// At post 6, hopping wins 53.5% of races and resting 44.9%.
test "a call is judged by its odds, and a forced or unfinished hop isn't judged" {
  to_six: List<Move> = [:roll([6, 6, 6]), :keep(0)]
  expect verdicts([]).is_empty() and verdicts(to_six + [:roll([3, 3, 3])]).is_empty()
  expect verdicts(to_six + [:roll([3, 3, 3]), :keep(0)]) == [:paid_off]
  expect verdicts(to_six + [:roll([1, 1, 1]), :keep(0)]) == [:unlucky]
  expect verdicts(to_six + [:rest]) == [:too_careful]
}

// At post 4, hopping wins 51.0% of races and resting 51.1%.
test "a very close call is a toss-up either way" {
  to_four: List<Move> = [:roll([4, 4, 4]), :keep(0)]
  expect verdicts(to_four + [:rest]) == [:toss_up]
  expect verdicts(to_four + [:roll([6, 6, 6]), :keep(0)]) == [:toss_up]
}

// Both sides play at random to the finish, and so make every kind of mistake.
fn careless_race(fence: Fence, seed: u8) -> History {
  var history = History(Race(fence, :red)), generator = random.new(seed)
  while history.now.winner() is none {
    var roll: Roll = [1, 1, 1]
    for edit die in roll { die = generator.below(6) + 1 }
    moves = [Move.roll(roll), :keep(generator.below(3)), :rest]
    history.play(moves[generator.below(3)])
  }

  history
}

test "luck, calls and picks account for the whole race" (seed: u8) {
  fence = Course.paddock.fence()
  odds = Odds(fence)
  history = careless_race(fence, seed)
  (red, blue) = (tally(odds, history, :red), tally(odds, history, :blue))
  explained = (red.luck - red.lost_by_calls - red.lost_by_picks)
    - (blue.luck - blue.lost_by_calls - blue.lost_by_picks)
  change = odds.of_winning(history.now, :red) - odds.of_winning(Race(fence, :red), :red)

  // Each chance is only settled to about a ten-millionth.
  expect (change - explained).abs() <= history.steps.size * 100
}
