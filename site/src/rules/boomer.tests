import ../helpers { after_moves, hops_of, triples }
import ./course { Course }
import ./fence { Fence }
import ./kangaroo { Kangaroo, resting_at }

test "at the same post, Boomer rests when it leads and gambles when it trails" {
  fence = Course.rabbit.fence()
  to_22 = hops_of(triples([2, 5, 1, 6]))
  rest_at_58 = hops_of(triples([6, 3, 6, 3, 6, 4, 2])) + [:rest]
  leading = after_moves(Race(fence, :blue), to_22)
  trailing = after_moves(Race(fence, :red), rest_at_58 + to_22)

  mover = Kangaroo { post: 22, last_rest: 0, spring: 6 }
  expect leading.standing == Standing { mover, waiting_at: 0 }
  expect trailing.standing == Standing { mover, waiting_at: 58 }
  expect prefers_rest(Odds(fence), leading) and not prefers_rest(Odds(fence), trailing)
}

test "Boomer passes up a six that would land it in a ditch" {
  standing = Standing { mover: resting_at(0), waiting_at: 0 }
  expect best_slot(Odds(Fence(".....~~...")), standing, [6, 4, 5]) == 1
}

test "Boomer goes straight home, even if a shorter hop is just as sure" {
  standing = Standing { mover: resting_at(0), waiting_at: 0 }
  expect best_slot(Odds(Fence(".....")), standing, [4, 5, 1]) == 1
}
