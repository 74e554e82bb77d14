// The sentences that tell the race.
import ./rules/dice
import ./rules/history { Step }
import ./rules/race { Race }

pub fn posts(count: Int) -> Text { count.with_noun("post", "posts") }

// A small risk is never rounded down to none.
pub fn risk(doomed_rolls: Int) -> Text {
  percent = (doomed_rolls * 100 + dice.possible_rolls / 2) / dice.possible_rolls
  if percent == 0 and doomed_rolls > 0 { "<1%" } else { "{percent}%" }
}

expect [0, 1, 8, 27, 64, 125].map(risk) == ["0%", "<1%", "4%", "13%", "30%", "58%"]

pub fn what_happened(step: Step, name: Str) -> Text {
  match step.move {
    :roll(roll) => "{name} rolled {roll[0]}, {roll[1]} and {roll[2]}."
    :keep(slot) => hop(step, step.before.landing(slot) else panic("a die was kept"), name)
    :rest => "{name} rested at post {step.before.standing.mover.post}."
  }
}

fn hop(step: Step, landing: Int, name: Str) -> Text {
  mover = step.before.standing.mover
  if step.before.fence.is_ditch(landing) {
    back = if mover.last_rest == 0 { "the start" } else { "post {mover.last_rest}" }
    return "Splash! {name} hit the ditch at post {landing} and is back at {back}."
  }

  "{name} hopped {posts(landing - mover.post)} to post {landing}."
}

pub fn rivals_turn(race: Race, name: Str) -> Text {
  if race.roll is not none { return "{name} is picking a die…" }
  if race.allows(:rest) { "{name} is weighing it up…" } else { "{name}'s turn…" }
}

pub fn what_next(race: Race, name: Str) -> Text {
  mover = race.standing.mover
  if race.winner() is not none { return "{name} wins!" }
  if race.roll is some(roll) {
    is_doomed = roll.all(die => race.fence.is_ditch(mover.landing(die)))
    return if is_doomed { "All ditches! {name}, pick your splash" } else { "{name}, keep a die" }
  }

  if race.allows(:rest) { "{name}, hop on or rest?" } else { "{name}, roll to hop" }
}
