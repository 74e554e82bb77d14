// The sentences that tell the race, and say what's wrong with a fence.
import ./rules/chance { Chance, certain }
import ./rules/design
import ./rules/dice
import ./rules/history { Step }
import ./rules/race { Race }
import ./rules/review { Outcome }
import ./rules/shelf { Refusal }

pub fn posts(count: Int) -> Text { count.with_noun("post", "posts") }

// A small risk is never rounded down to none.
pub fn risk(doomed_rolls: Int) -> Text {
  rounded = (doomed_rolls * 100 + dice.possible_rolls / 2) / dice.possible_rolls
  if rounded == 0 and doomed_rolls > 0 { "<1%" } else { "{rounded}%" }
}

expect [0, 1, 8, 27, 64, 125].map(risk) == ["0%", "<1%", "4%", "13%", "30%", "58%"]

pub fn what_happened(step: Step, name: Str) -> Text {
  match step.move {
    :roll(roll) => "{name} rolled {roll[0]}, {roll[1]} and {roll[2]}."
    :keep(slot) => hop(step, step.before.landing(slot) else panic("a die was kept"), name)
    :rest => "{name} rested at post {step.before.standing.mover.post}."
  }
}

fn hop(step: Step, landing: Int, name: Str) -> Text {
  mover = step.before.standing.mover
  if step.before.fence.is_ditch(landing) {
    back = if mover.last_rest == 0 { "the start" } else { "post {mover.last_rest}" }
    return "Splash! {name} hit the ditch at post {landing} and is back at {back}."
  }

  ending = if landing >= step.before.fence.finish() { "and is home" } else { "to post {landing}" }
  "{name} hopped {posts(landing - mover.post)} {ending}."
}

pub fn rivals_turn(race: Race, name: Str) -> Text {
  if race.roll is not none { return "{name} is picking a die…" }
  if race.allows(:rest) { "{name} is weighing it up…" } else { "{name}'s turn…" }
}

pub fn what_next(race: Race, name: Str) -> Text {
  mover = race.standing.mover
  if race.winner() is not none { return "{name} wins!" }
  if race.roll is some(roll) {
    is_doomed = roll.all(die => race.fence.is_ditch(mover.landing(die)))
    return if is_doomed { "All ditches! {name}, pick your splash" } else { "{name}, keep a die" }
  }

  if race.allows(:rest) { "{name}, hop on or rest?" } else { "{name}, roll to hop" }
}

// A chance, or a difference between two, in percentage points.
pub fn points(amount: Int) -> Text { (F64(amount.abs()) / F64(chance.one_percent)).to_fixed(1) }

// A race that could still go either way is never rounded to won or lost.
pub fn percent(of_winning: Chance) -> Text {
  match points(of_winning) {
    "0.0" if of_winning > 0 => "<0.1%"
    "100.0" if of_winning < certain => ">99.9%"
    else => "{points(of_winning)}%"
  }
}

test "a chance reads as certain or hopeless just when it is" (drawn: Chance) {
  gap = drawn / each(1, 1000, 1_000_000)
  expect (percent(gap) == "0.0%") == (gap == 0)
  expect (percent(certain - gap) == "100.0%") == (gap == 0)
}

pub fn signed_points(amount: Int) -> Text {
  size = points(amount)
  if size == "0.0" { size } else if amount < 0 { "−{size}" } else { "+{size}" }
}

expect [-12_600_000, -100, 0, 85_690_000].map(signed_points) == ["−1.3", "0.0", "0.0", "+8.6"]

pub table deed(outcome: Outcome) -> Str {
  :landed => "Hopped and landed"
  :fell   => "Hopped and fell"
  :rested => "Rested"
}

pub fn why_refused(refusal: Refusal) -> Text {
  match refusal {
    :bad_layout => "A ditch can be {posts(design.widest_ditch)} wide at most."
    :bad_name => "Give the fence a name of 1 to {design.longest_name} characters."
    :name_taken => "Another fence already has that name."
    :full => "You already have {shelf.most_kept} fences, which is all that can be kept."
    :not_stored => "This browser couldn't save that. Its storage may be full or turned off."
    :changed_elsewhere => "That fence was changed in another tab, so nothing was deleted."
  }
}
