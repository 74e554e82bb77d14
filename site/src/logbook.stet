// The race that's being run, and its copy in the browser. Only a var's own file can change it, so
// `begin` and `enter` are the only ways that the race changes, and nothing can take a move back.
import storage
import ./rules/history { History, is_after_playing }
import ./rules/race { Move }
import ./saved { SavedRace }
import ./setup { Setup }

// This is only read as the page opens, so that two tabs can't move each other's kangaroos.
live last_race = storage.slot("race", SavedRace {})

pub var lineup = @last_race.value.lineup
pub var story = @last_race.value.replay()

pub fn begin(chosen: Setup) {
  claim @lineup == chosen and @story.steps.is_empty() and @story.now == chosen.start()

  @lineup = chosen
  @story = History(chosen.start())
}

pub fn enter(move: Move) {
  claim is_after_playing(old @story, move, @story) and @lineup == old @lineup

  @story.play(move)
}

pub fn save() {
  claim store called
  claim before store(kept) {
    kept.lineup == old @lineup and kept.moves == (old @story).steps.map(step => step.move)
  }

  store(SavedRace { lineup: @lineup, moves: @story.steps.map(step => step.move) })
}

// A claim can't name a slot's own `set`.
fn store(kept: SavedRace) { @last_race.set(kept) }
