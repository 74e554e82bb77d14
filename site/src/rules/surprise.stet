// Lays out a random fence on which going first isn't much of an advantage.
import random
import ./chance { one_percent }
import ./design { Length, is_allowed, widest_ditch }
import ./fence { Fence }
import ./odds

// This is the least that would be shown as 60.0%.
const too_lopsided = 60 * one_percent - one_percent / 20

// With this, about one in seven of the shortest fences is fair enough, and nearly every long one.
const longest_firm_run = 4

pub fn lay_out(length: Length, seed: Int) -> Fence {
  claim result.finish() == length and is_allowed(result)
  claim odds.of_going_first(result) < 60 * one_percent

  var generator = random.new(seed)
  loop {
    var sketch = ""
    while sketch.size < length {
      sketch += ".".repeat(1 + generator.below(longest_firm_run))
      sketch += "~".repeat(1 + generator.below(widest_ditch))
    }

    tried = Fence(sketch).with_finish(length)
    if is_allowed(tried) and odds.of_going_first(tried) < too_lopsided { return tried }
  }
}

test "a surprise is found at every length, and depends on its seed" {
  set_time_limit(120s)
  length = Length(each(20..=100))
  expect lay_out(length, 1) != lay_out(length, 2)
}
