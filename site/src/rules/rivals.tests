// Whole races by Boomer and by Joey, with fair dice.
import ../helpers { extreme_fences }
import ./boomer
import ./course { Course }
import ./cup { Cup, FairCup }
import ./fence { Fence }
import ./joey
import ./odds { Odds }
import ./race { Move, Race }

with Cup = FairCup {}

// The rival plays both sides.
fn expect_to_get_home(next_move: fn(Odds, Race) -> Move) {
  for fence in course.standard.map(listed => listed.fence()) + extreme_fences() {
    odds = Odds(fence)
    var race = Race(fence, :blue)
    for _ in 0..2000 {
      if race.winner() is none { expect race.play(next_move(odds, race)) }
    }

    expect race.winner() is not none
  }
}

test "Boomer gets home on the standard fences, and on the most extreme that can be built" {
  set_time_limit(120s)
  expect_to_get_home(boomer.next_move)
}

test "Joey gets home on the standard fences, and on the most extreme that can be built" {
  set_time_limit(120s)
  expect_to_get_home(joey.next_move)
}

// Someone who keeps the highest safe die, and rests once 15 posts are at stake.
fn rule_of_thumb(race: Race) -> Move {
  mover = race.standing.mover
  roll = race.roll else return if mover.stake() >= 15 { :rest } else { :roll(Cup.roll()) }
  highest_safe = roll.filter(die => not race.fence.is_ditch(mover.landing(die))).max() else roll[0]
  :keep(roll.find(highest_safe) else panic("it came from the roll"))
}

// Of 400 races on one fence, how many the rule of thumb wins. Every move has to be legal.
fn wins_against(next_move: fn(Odds, Race) -> Move, fence: Fence) -> Int {
  odds = Odds(fence)
  var wins = 0
  for number in 0..400 {
    var race = Race(fence, if number % 2 == 0 { :red } else { :blue })
    while race.winner() is none {
      expect race.play(if race.turn == :blue { next_move(odds, race) } else { rule_of_thumb(race) })
    }

    if race.winner() == :red { wins += 1 }
  }

  wins
}

test "Boomer only makes legal moves, and beats a sensible rule of thumb" {
  expect wins_against(boomer.next_move, Course.rabbit.fence()) < 100
}

test "a rule of thumb beats Joey far more often than Boomer, on each standard fence" {
  set_time_limit(120s)
  fence = course.standard[each(0..3)].fence()
  expect wins_against(joey.next_move, fence) > wins_against(boomer.next_move, fence) + 40
}
