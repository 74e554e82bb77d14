import ../helpers { extreme_fences, rule_of_thumb }
import ./course
import ./fence { Fence }
import ./rival

with Cup = cup.FairCup {}

// A race in which Joey has made these hops.
fn after_hops(sketch: Str, kept: [Die]) -> Race {
  var race = Race(Fence(sketch), :blue)
  for die in kept {
    expect race.play(:roll([die, die, die])) and race.play(:keep(0))
  }

  race
}

fn move_in(race: Race) -> Move { next_move(Odds(race.fence), race) }

fn answer_to(take race: Race, roll: Roll) -> Move {
  expect race.play(:roll(roll))
  move_in(race)
}

test "Joey keeps the smallest die that takes it home, though a smaller one is safe" {
  expect answer_to(after_hops(".....", []), [6, 1, 5]) == :keep(2)
  expect answer_to(after_hops("........", [2]), [3, 4, 5]) == :keep(1)
}

test "short of home, Joey keeps the smallest die that lands on firm ground" {
  expect answer_to(after_hops(".~........", []), [6, 1, 4]) == :keep(2)
  expect answer_to(after_hops(".....~~.............", [2]), [1, 6, 2]) == :keep(1)
}

test "if all three are ditches, Joey keeps the smallest" {
  expect answer_to(after_hops(".~~~~~....", []), [5, 2, 3]) == :keep(1)
}

test "of equal dice, Joey keeps the leftmost, whether they lead home, to firm ground or to a ditch" {
  race = after_hops(each("...", "..........", "...~~~~..."), [])
  expect answer_to(race, [6, 3, 3]) == :keep(1) and answer_to(race, [3, 3, 3]) == :keep(0)
}

test "at a risk of 58%, Joey rests with 8 posts at stake, but not with one" {
  expect move_in(after_hops("...~~~~~..~~~~.~~~~~", [2, 4])) == :rest
  expect move_in(after_hops("...~~~~~............", [1])) is :roll(_)
}

test "Joey hops on at a risk of 30%, even with 42 posts at stake" {
  expect move_in(after_hops(".".repeat(49) + "~~~~....", [6, 6, 6, 6])) is :roll(_)
}

test "Joey hops at the start of its turn, whatever the risk" {
  expect move_in(after_hops(".~~~~~....", [])) is :roll(_)
}

test "Joey gets home on the standard fences, and on the most extreme that can be built" {
  for fence in course.standard.map(listed => listed.fence()) + extreme_fences() {
    odds = Odds(fence)
    var race = Race(fence, :blue)
    for _ in 0..2000 {
      if race.winner() is none { expect race.play(next_move(odds, race)) }
    }

    expect race.winner() is not none
  }
}

// Of 400 races on one fence, how many someone who plays by a rule of thumb wins.
fn wins_against(fence: Fence, rivals_move: fn(Race) -> Move) -> Int {
  var wins = 0
  for number in 0..400 {
    var race = Race(fence, if number % 2 == 0 { :red } else { :blue })
    while race.winner() is none {
      expect race.play(if race.turn == :blue { rivals_move(race) } else { rule_of_thumb(race) })
    }

    if race.winner() == :red { wins += 1 }
  }

  wins
}

test "a rule of thumb beats Joey far more often than Boomer, on each standard fence" {
  set_time_limit(120s)
  fence = course.standard[each(0..3)].fence()
  odds = Odds(fence)
  against_joey = wins_against(fence, race => next_move(odds, race))
  against_boomer = wins_against(fence, race => rival.next_move(odds, race))
  expect against_joey > against_boomer + 40
}
