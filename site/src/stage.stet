// The race as it's seen and heard. A move has already been made and saved when it's acted out here.
import ./logbook
import ./motion { Motion }
import ./rules/dice { Slot }
import ./rules/race { Move, Race }
import ./sound

pub var motion = Motion.still

// This goes up whenever a new race or another tab's save takes the place of what was showing.
// Whatever has to start over then, such as a rival's wait or the charts, restarts on it.
pub var times_cleared = 0

// The picture and the words stay a move behind until a hop or a rest has been acted out.
live steps_shown = logbook.history.steps.size - if @motion.hides_result() { 1 } else { 0 }
pub live last_step = logbook.history.steps.get(@steps_shown - 1)

pub live race = if @motion.hides_result() {
  logbook.history.steps[@steps_shown].before
} else {
  logbook.history.now
}

pub fn clear() {
  act_out.stop()
  @motion = :still
  @times_cleared += 1
}

// The waits here match the animations in the style sheets.
pub action act_out(before: Race, move: Move) {
  restart if running

  match move {
    :roll(_) => await tumble_dice()
    :keep(slot) => await hop(before, slot)
    :rest => await doze()
  }

  @motion = :still
  if @race.winner() is not none { sound.fanfare() }
}

fn tumble_dice() {
  sound.rattle()
  await show(:rolling, 400ms)
}

fn hop(before: Race, slot: Slot) {
  post = before.landing(slot) else panic("a die is only kept after a roll")
  sound.boing(post - before.standing.mover.post)
  await show(:hopping(slot), 600ms)
  if before.fence.is_ditch(post) {
    sound.splash()
    await show(:sinking(slot), 900ms)
  }
}

fn doze() {
  sound.sigh()
  await show(:dozing, 700ms)
}

fn show(next: Motion, time: Duration) {
  @motion = next
  await sleep(time)
}
