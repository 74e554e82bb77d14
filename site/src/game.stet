// The race that's on the screen, and the actions that move it on.
import ./cup { Cup }
import ./motion { Motion }
import ./rules/course { Course }
import ./rules/dice { Roll, Slot }
import ./rules/history { History }
import ./rules/race { Move, Race, Side }

pub var story = History(Race(Course.rabbit.fence(), :red))
pub var acting = Motion.still

pub live now = @story.now

live is_awaiting_person = @acting == :still and @now.winner() is none
pub live can_roll = @is_awaiting_person and @now.roll is none
pub live can_keep = @is_awaiting_person and @now.roll is not none
pub live can_rest = @is_awaiting_person and @now.allows(:rest)

pub fn name_of(side: Side) -> Text {
  if side == :red { "Rusty" } else { "Misty" }
}

pub type Choice = roll | keep(Slot) | rest

pub action choose(choice: Choice) {
  skip if running

  match choice {
    :roll => if @can_roll { await perform(:roll(Cup.roll())) }
    :keep(slot) => if @can_keep { await perform(:keep(slot)) }
    :rest => if @can_rest { await perform(:rest) }
  }
}

// The waits here match the animations in the style sheets.
fn perform(move: Move) {
  match move {
    :roll(roll) => await throw_dice(roll)
    :keep(slot) => await hop(slot)
    :rest => await doze()
  }

  @acting = :still
}

fn throw_dice(roll: Roll) {
  play(:roll(roll))
  @acting = :rolling
  await sleep(400ms)
}

fn hop(slot: Slot) {
  @acting = :hopping(slot)
  await sleep(600ms)
  if @now.landing(slot) is some(post) and @now.fence.is_ditch(post) {
    @acting = :sinking(slot)
    await sleep(900ms)
  }

  play(:keep(slot))
}

fn doze() {
  @acting = :dozing
  await sleep(700ms)
  play(:rest)
}

fn play(move: Move) { @story.play(move) }
