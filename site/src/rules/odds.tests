import random
import ../helpers { extreme_fences, firm_posts }
import ./course { Course }

fn fraction(chance: Int) -> F64 { F64(chance) / F64(certain) }

fn is_close(chance: Chance, expected: F64) -> Bool {
  (fraction(chance) - expected).abs() < 0.000001
}

test "where only a six gets over the ditch, the chances match the ones worked out by hand" {
  fence = Fence(".~~~~~")
  six = 91.0 / 216.0

  // The first to hop wins with a six, or else becomes the second: p = six + (1 − six)(1 − p).
  first = 1.0 / (2.0 - six)
  expect is_close(Odds(fence).of_winning(Race(fence, :blue), :blue), first)
  expect is_close(Odds(fence).of_winning(Race(fence, :blue), :red), 1.0 - first)
}

fn after(take race: Race, move: race.Move) -> Race {
  expect race.play(move)
  race
}

// A slow model of one hop. It plays each face through the real rules, and tries all 216 rolls.
fn hop_by_every_roll(odds: Odds, race: Race) -> F64 {
  by_face = dice.faces.map(die => {
    odds.of_winning(after(after(race, :roll([die, die, die])), :keep(0)), race.turn)
  })

  var total = 0
  for first in by_face {
    for second in by_face {
      for third in by_face { total += max(first, max(second, third)) }
    }
  }

  fraction(total) / 216.0
}

// The true chances are the only ones that agree in this way with those that are one move later.
test "each chance agrees with the chances that the rules lead to" {
  fence = each(Course.paddock, :rabbit, :dingo).fence()
  odds = Odds(fence)
  var race = Race(fence, :red), generator = random.new(1)
  for _ in 0..1000 {
    if race.winner() is not none { race = Race(fence, :blue) }
    outlook = odds.outlook(race.standing)
    expect is_close(outlook.if_hopping, hop_by_every_roll(odds, race))
    if race.allows(:rest) {
      expect is_close(outlook.if_resting, fraction(odds.of_winning(after(race, :rest), race.turn)))
      expect odds.of_winning(race, race.turn) == max(outlook.if_hopping, outlook.if_resting)
      if generator.below(2) == 0 { race = after(race, :rest) }
    }

    race = after(after(race, :roll([Die(generator.below(6) + 1), 1, 1])), :keep(0))
  }
}

// These figures come from a separate program, which tried every roll from every state of the race
// over and over until nothing changed.
test "the Rabbit Fence's chances match ones that were worked out another way" {
  odds = Odds(Course.rabbit.fence())
  known = [
    (Kangaroo { post: 6, last_rest: 0, spring: 6 }, 0, 0.5348384, 0.4491504),
    (Kangaroo { post: 22, last_rest: 0, spring: 6 }, 0, 0.6113813, 0.6472731),
    (Kangaroo { post: 42, last_rest: 22, spring: 3 }, 44, 0.5305359, 0.5787057),
    (Kangaroo { post: 47, last_rest: 44, spring: 1 }, 22, 0.7274037, 0.6297499),
  ]

  for (mover, waiting_at, if_hopping, if_resting) in known {
    outlook = odds.outlook(Standing { mover, waiting_at })
    expect is_close(outlook.if_hopping, if_hopping) and is_close(outlook.if_resting, if_resting)
  }
}

// The same check as the random races make, written from the brief so that it can start anywhere.
fn agrees_with_next_move(odds: Odds, fence: Fence, standing: Standing) -> Bool {
  Standing { mover, waiting_at } = standing
  by_face = dice.faces.map(die => {
    post = mover.post + (mover.spring else 0) + die
    if post >= fence.finish() { return 1.0 }
    if fence.is_ditch(post) { return after_turn(odds, mover.last_rest, waiting_at) }
    next = odds.outlook(Standing { mover: Kangaroo { ..mover, post, spring: die }, waiting_at })
    fraction(max(next.if_hopping, next.if_resting))
  })

  var total = 0.0
  for code in 0..216 {
    total += max(by_face[code / 36], max(by_face[code / 6 % 6], by_face[code % 6]))
  }

  outlook = odds.outlook(standing)
  is_close(outlook.if_hopping, total / 216.0)
    and is_close(outlook.if_resting, after_turn(odds, mover.post, waiting_at))
}

fn after_turn(odds: Odds, post: Post, waiting_at: Post) -> F64 {
  1.0 - fraction(
    odds.outlook(Standing { mover: resting_at(waiting_at), waiting_at: post }).if_hopping
  )
}

// Random races seldom have one kangaroo far ahead, or much at stake.
test "on each course, the chances are right for every pair of rests" {
  set_time_limit(120s)
  check_every_pair_of_rests(each(Course.paddock, :rabbit, :dingo).fence())
}

test "on the most extreme fences that can be built, the chances are right for every pair of rests" {
  set_time_limit(120s)
  for fence in extreme_fences() { check_every_pair_of_rests(fence) }
}

fn check_every_pair_of_rests(fence: Fence) {
  odds = Odds(fence)
  for post in firm_posts(fence) {
    for waiting_at in firm_posts(fence) {
      expect agrees_with_next_move(odds, fence, Standing { mover: resting_at(post), waiting_at })
    }
  }
}

fn check_every_standing(fence: Fence) {
  odds = Odds(fence)
  posts = firm_posts(fence)
  for at, post in posts {
    for last_rest in posts[..at + 1] {
      for spring in 0..=6 {
        mover = Kangaroo { post, last_rest, spring: Die.of(spring) }
        for waiting_at in posts {
          expect agrees_with_next_move(odds, fence, Standing { mover, waiting_at })
        }
      }
    }
  }
}

test "on the Home Paddock, the chances are right wherever the kangaroos are" {
  set_time_limit(120s)
  check_every_standing(Course.paddock.fence())
}

type Ditches = List<Bool> where it.size <= 9

test "on any short fence, the chances settle and are right everywhere" (ditches: Ditches) {
  set_time_limit(120s)
  check_every_standing(
    Fence("." + ditches.map(is_ditch => if is_ditch { "~" } else { "." }).join(""))
  )
}

test "if neither kangaroo can get over a ditch, neither is favored" {
  fence = Fence(".~~~~~~")
  expect is_close(Odds(fence).of_winning(Race(fence, :red), :red), 0.5)
}
