import ../helpers { after_moves }

// Posts 4, 5, 9 and 10 are ditches, and the finish is post 16.
fn race_after(moves: [Move]) -> Race { after_moves(Race(Fence("....~~...~~....."), :red), moves) }

test "the first hop covers the kept die alone, and the next adds that die" {
  first = race_after([:roll([1, 2, 3]), :keep(1)])
  expect first.kangaroo(:red) == Kangaroo { post: 2, last_rest: 0, spring: 2 }

  second = race_after([:roll([1, 2, 3]), :keep(1), :roll([6, 5, 3]), :keep(2)])
  expect second.kangaroo(:red) == Kangaroo { post: 7, last_rest: 0, spring: 3 }
  expect second.turn == :red
}

test "a rest saves the place, loses the spring and ends the turn" {
  race = race_after([:roll([6, 6, 6]), :keep(0), :rest])
  expect race.kangaroo(:red) == Kangaroo { post: 6, last_rest: 6, spring: none }
  expect race.turn == :blue
}

test "a ditch sends a kangaroo back to its last rest" {
  var race = race_after([:roll([6, 6, 6]), :keep(0), :rest, :roll([4, 5, 4]), :keep(1)])
  expect race.kangaroo(:blue) == resting_at(0) and race.turn == :red

  expect race.play(:roll([1, 1, 1])) and race.play(:keep(0))
  expect race.play(:roll([2, 6, 6])) and race.play(:keep(0))
  expect race.kangaroo(:red) == resting_at(6) and race.turn == :blue
}

test "there's no resting before a hop or after a roll, and no rolling twice" {
  expect not race_after([]).allows(:rest) and not race_after([]).allows(:keep(0))

  rolled = race_after([:roll([1, 1, 1]), :keep(0), :roll([2, 2, 3])])
  expect not rolled.allows(:rest) and not rolled.allows(:roll([6, 6, 6]))
}

test "reaching the finish wins, and so does passing it" {
  die = Die(each(3, 4, 6))
  winner: Side? = if die == 3 { none } else { :red }
  race = race_after([:roll([6, 6, 6]), :keep(0), :roll([die, 1, 1]), :keep(0)])
  expect race.winner() == winner
  expect race.allows(:rest) == (winner is none)
}

test "the doomed rolls are those in which no die escapes a ditch" {
  fence = Fence("....~~...~~.~...")
  kangaroo = Kangaroo { post: each(0, 2, 7, 13), last_rest: 0, spring: Die.of(each(0..=6)) }
  var doomed = 0
  for code in 0..216 {
    roll = [Die(code / 36 + 1), Die(code / 6 % 6 + 1), Die(code % 6 + 1)]
    if roll.all(die => kangaroo.after_hop(die, fence).post == 0) { doomed += 1 }
  }

  expect kangaroo.doomed_rolls(fence) == doomed
}
