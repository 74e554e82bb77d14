// The race that's being run, and its copy in the browser, which every tab shares. Only a var's own
// file can change it, so `begin`, `enter` and `load` are the only ways that the race changes.
import storage
import ./game
import ./rules/history { History, is_after_playing }
import ./rules/race { Move }
import ./saved { SavedRace }
import ./setup { Setup }

live last_race = storage.slot("race", SavedRace {}, on.outside_change: game.follow_other_tab())

pub var setup = @last_race.value.setup
pub var history = @last_race.value.replay()

// This is true from when another tab saves until this one next does. Meanwhile, this tab leaves a
// rival's moves to that one, for as long as they keep coming.
pub var was_last_saved_elsewhere = false

pub fn begin(chosen: Setup) {
  claim @setup == chosen and @history.steps.is_empty() and @history.now == chosen.start()

  @setup = chosen
  @history = History(chosen.start())
}

pub fn enter(move: Move) {
  claim is_after_playing(old @history, move, @history) and @setup == old @setup
  claim @history.now.fence == (old @history).now.fence

  @history.play(move)
}

// If the save has been erased or can't be read, the race on the screen is the only copy, and stays.
pub fn load() {
  claim if old @last_race.found is some(saved) {
    @setup == saved.setup and @history == saved.replay()
  } else {
    @setup == old @setup and @history == old @history
  }

  @was_last_saved_elsewhere = true
  saved = @last_race.found else return
  @setup = saved.setup
  @history = saved.replay()
}

// A browser may freeze a hidden tab, which then doesn't hear what the others save.
task catch_up_on_waking {
  loop {
    await Window.wait_for(["visibilitychange"])
    @last_race.read_again()
  }
}

pub fn save() {
  claim store called
  claim before store(saved) {
    saved.setup == old @setup and saved.moves == (old @history).steps.map(step => step.move)
  }

  store(SavedRace { setup: @setup, moves: @history.steps.map(step => step.move) })
  @was_last_saved_elsewhere = false
}

// A claim can't name a slot's own `set`.
fn store(saved: SavedRace) { @last_race.set(saved) }
