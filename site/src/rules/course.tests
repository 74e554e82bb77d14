import ../helpers { firm_posts }
import ./chance { one_percent }
import ./dice { Die }
import ./kangaroo { Kangaroo, resting_at }
import ./odds { Odds }
import ./race { Race }

test "more spring means more danger, on average" {
  course = standard[each(0..3)]
  fence = course.fence()
  danger = List.filled_by(7, spring => {
    firm_posts(fence).sum(post => {
      Kangaroo { post, last_rest: 0, spring: Die.of(spring) }.doomed_rolls(fence)
    })
  })

  for spring in 1..=6 { expect danger[spring] > danger[spring - 1] }
}

test "no rest leaves a kangaroo stranded" {
  course = standard[each(0..3)]
  fence = course.fence()
  for post in firm_posts(fence) { expect resting_at(post).doomed_rolls(fence) < 216 }
}

test "going first is only a small advantage" {
  course = standard[each(0..3)]
  chance = Odds(course.fence()).of_winning(Race(course.fence(), :red), :red)
  expect 50 * one_percent < chance < 56 * one_percent
}
