// The race that's being run, and its copy in the browser, which every tab shares. Only a var's own
// file can change it, so `begin`, `enter` and `load` are the only ways that the race changes.
import storage
import ./game
import ./rules/history { History, is_after_playing }
import ./rules/race { Move }
import ./saved { SavedRace }
import ./setup { Setup }

live last_race = storage.slot("race", SavedRace {}, on.outside_change: game.follow_other_tab())

pub var lineup = @last_race.value.lineup
pub var story = @last_race.value.replay()

pub fn begin(chosen: Setup) {
  claim @lineup == chosen and @story.steps.is_empty() and @story.now == chosen.start()

  @lineup = chosen
  @story = History(chosen.start())
}

pub fn enter(move: Move) {
  claim is_after_playing(old @story, move, @story) and @lineup == old @lineup
  claim @story.now.fence == (old @story).now.fence

  @story.play(move)
}

// If the save has been erased or can't be read, the race on the screen is the only copy, and stays.
pub fn load() {
  claim if old @last_race.found is some(kept) {
    @lineup == kept.lineup and @story == kept.replay()
  } else {
    @lineup == old @lineup and @story == old @story
  }

  kept = @last_race.found else return
  @lineup = kept.lineup
  @story = kept.replay()
}

// A browser may freeze a hidden tab, which then doesn't hear what the others save.
task catch_up_on_waking {
  loop {
    await Window.wait_for(["visibilitychange"])
    @last_race.read_again()
  }
}

pub fn save() {
  claim store called
  claim before store(kept) {
    kept.lineup == old @lineup and kept.moves == (old @story).steps.map(step => step.move)
  }

  store(SavedRace { lineup: @lineup, moves: @story.steps.map(step => step.move) })
}

// A claim can't name a slot's own `set`.
fn store(kept: SavedRace) { @last_race.set(kept) }
