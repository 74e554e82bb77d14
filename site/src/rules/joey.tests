import ../helpers { after_moves, hops_of, triples }
import ./fence { Fence }

with Cup = cup.FairCup {}

// A race in which Joey has made these hops.
fn after_hops(sketch: Str, kept: [Die]) -> Race {
  after_moves(Race(Fence(sketch), :blue), hops_of(triples(kept)))
}

fn move_in(race: Race) -> Move { next_move(Odds(race.fence), race) }

fn answer_to(take race: Race, roll: Roll) -> Move {
  expect race.play(:roll(roll))
  move_in(race)
}

test "Joey keeps the smallest die that takes it home, though a smaller one is safe" {
  expect answer_to(after_hops(".....", []), [6, 1, 5]) == :keep(2)
  expect answer_to(after_hops("........", [2]), [3, 4, 5]) == :keep(1)
}

test "short of home, Joey keeps the smallest die that lands on firm ground" {
  expect answer_to(after_hops(".~........", []), [6, 1, 4]) == :keep(2)
  expect answer_to(after_hops(".....~~.............", [2]), [1, 6, 2]) == :keep(1)
}

test "if all three are ditches, Joey keeps the smallest" {
  expect answer_to(after_hops(".~~~~~....", []), [5, 2, 3]) == :keep(1)
}

test "of equal dice, Joey keeps the leftmost, whether they lead home, to firm ground or to a ditch" {
  race = after_hops(each("...", "..........", "...~~~~..."), [])
  expect answer_to(race, [6, 3, 3]) == :keep(1) and answer_to(race, [3, 3, 3]) == :keep(0)
}

test "at a risk of 58%, Joey rests with 8 posts at stake, but not with one" {
  expect move_in(after_hops("...~~~~~..~~~~.~~~~~", [2, 4])) == :rest
  expect move_in(after_hops("...~~~~~............", [1])) is :roll(_)
}

test "Joey hops on at a risk of 30%, even with 42 posts at stake" {
  expect move_in(after_hops(".".repeat(49) + "~~~~....", [6, 6, 6, 6])) is :roll(_)
}

test "Joey hops at the start of its turn, whatever the risk" {
  expect move_in(after_hops(".~~~~~....", [])) is :roll(_)
}
