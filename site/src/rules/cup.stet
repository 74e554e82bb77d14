// The one source of dice. A roll doesn't exist until it's asked for, so there's none to peek at.
import ./dice { Die, Roll }

pub port Cup {
  roll() keeps -> Roll
}

pub data FairCup {}

pub FairCup is Cup {
  fn roll(self) -> Roll { [roll_one(), roll_one(), roll_one()] }
}

fn roll_one() -> Die { Random.below(6) + 1 }

test "the fair cup gives every roll about equally often" {
  var counts = Map<Roll, Int>()
  for _ in 0..216 * 200 { counts.get_or_insert(FairCup {}.roll(), 0) += 1 }

  expect counts.size == 216 and counts.all((_, count) => 120 < count < 280)
}
