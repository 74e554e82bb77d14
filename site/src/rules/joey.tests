import ../helpers { extreme_fences, rule_of_thumb }
import ./course { Course }
import ./fence { Fence }

with Cup = cup.FairCup {}

// A race in which Joey has made these hops.
fn after_hops(sketch: Str, kept: [Die]) -> Race {
  var race = Race(Fence(sketch), :blue)
  for die in kept {
    expect race.play(:roll([die, die, die])) and race.play(:keep(0))
  }

  race
}

fn answer_to(take race: Race, roll: Roll) -> Move {
  expect race.play(:roll(roll))
  next_move(race)
}

test "Joey keeps the smallest die that takes it home, though a smaller one is safe" {
  expect answer_to(after_hops(".....", []), [6, 1, 5]) == :keep(2)
  expect answer_to(after_hops("........", [2]), [3, 4, 5]) == :keep(1)
}

test "short of home, Joey keeps the smallest die that lands on firm ground" {
  expect answer_to(after_hops(".~........", []), [6, 1, 4]) == :keep(2)
  expect answer_to(after_hops(".....~~.............", [2]), [1, 6, 2]) == :keep(1)
}

test "if all three are ditches, Joey keeps the smallest" {
  expect answer_to(after_hops(".~~~~~....", []), [5, 2, 3]) == :keep(1)
}

test "of equal dice, Joey keeps the leftmost, whether they lead home, to firm ground or to a ditch" {
  race = after_hops(each("...", "..........", "...~~~~..."), [])
  expect answer_to(race, [6, 3, 3]) == :keep(1) and answer_to(race, [3, 3, 3]) == :keep(0)
}

test "Joey rests at a risk of 58% with one post at stake, and hops on at 30% with 42" {
  expect next_move(after_hops("...~~~~~............", [1])) == :rest
  expect next_move(after_hops(".".repeat(49) + "~~~~....", [6, 6, 6, 6])) is :roll(_)
}

test "Joey hops at the start of its turn, whatever the risk" {
  expect next_move(after_hops(".~~~~~....", [])) is :roll(_)
}

test "Joey gets home on the standard fences, and on the most extreme that can be built" {
  for fence in course.standard.map(listed => listed.fence()) + extreme_fences() {
    var race = Race(fence, :blue)
    for _ in 0..2000 {
      if race.winner() is none { expect race.play(next_move(race)) }
    }

    expect race.winner() is not none
  }
}

test "someone who plays by a rule of thumb wins most races against Joey" {
  var wins = 0
  for number in 0..400 {
    var race = Race(Course.rabbit.fence(), if number % 2 == 0 { :red } else { :blue })
    while race.winner() is none {
      expect race.play(if race.turn == :blue { next_move(race) } else { rule_of_thumb(race) })
    }

    if race.winner() == :red { wins += 1 }
  }

  expect wins > 200
}
