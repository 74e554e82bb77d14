// Who may move, and the ways to make a move or start a race.
import ./logbook
import ./rules/cup { Cup }
import ./rules/dice { Slot }
import ./rules/odds { Odds }
import ./rules/race { Move, Race, Side }
import ./setup { Setup }
import ./stage

pub live is_under_way = not logbook.history.steps.is_empty() and stage.race.winner() is none
pub live is_rivals_turn = logbook.setup.is_rival(stage.race.turn) and stage.race.winner() is none

// The odds take a moment to work out, so they follow the course and not the rest of the setup.
live course = logbook.setup.course
pub live odds = Odds(@course.fence())

live is_awaiting_person =
  stage.motion == :still and not @is_rivals_turn and stage.race.winner() is none

pub live can_roll = @is_awaiting_person and stage.race.roll is none
pub live can_keep = @is_awaiting_person and stage.race.roll is not none
pub live can_rest = @is_awaiting_person and stage.race.allows(:rest)

pub fn name_of(side: Side) -> Text { logbook.setup.name_of(side) }

pub fn start(chosen: Setup) {
  claim logbook.begin(chosen) called and logbook.save called

  stage.clear()
  logbook.begin(chosen)
  logbook.save()
}

// The logbook calls this when another tab has saved.
pub fn follow_other_tab() {
  stage.clear()
  logbook.load()
}

// Going first is a small advantage, so it alternates.
pub fn rematch() {
  // The opponent, the names and the fence stay the same.
  spec was = old logbook.setup
  claim logbook.begin(Setup { ..was, first: was.first.other() }) called

  start(Setup { ..logbook.setup, first: logbook.setup.first.other() })
}

pub type Choice = roll | keep(Slot) | rest

spec fn choice_of(move: Move) -> Choice {
  match move {
    :roll(_) => :roll
    :keep(slot) => :keep(slot)
    :rest => :rest
  }
}

spec fn is_open(race: Race, choice: Choice) -> Bool {
  match choice {
    :roll => race.winner() is none and race.roll is none
    :keep(slot) => race.allows(:keep(slot))
    :rest => race.allows(:rest)
  }
}

pub fn choose(choice: Choice) {
  // A press makes one move if it's legal, it's a person's turn and nothing is being acted out.
  // Otherwise it makes none, and takes no dice.
  spec race = old logbook.history.now
  spec is_persons_turn = race.turn == :red or old logbook.setup.opponent == :friend
  spec is_accepted = is_persons_turn and old stage.motion == :still and is_open(race, choice)
  claim logbook.enter.calls.size == if is_accepted { 1 } else { 0 }
  claim Cup.roll.calls.size == if is_accepted and choice == :roll { 1 } else { 0 }
  claim before logbook.enter(move) { race.allows(move) }

  // The move is the one that was chosen.
  claim before logbook.enter(move) { choice_of(move) == choice }

  // Its dice are the ones that came from the cup.
  claim before logbook.enter(move) {
    if move is :roll(roll) { Cup.roll returned roll }
  }

  match choice {
    :roll => if @can_roll { roll_for_person() }
    :keep(slot) => if @can_keep { perform(:keep(slot)) }
    :rest => if @can_rest { perform(:rest) }
  }
}

fn roll_for_person() {
  // Dice are taken once, and can't be thrown away.
  claim Cup.roll.calls.size == 1 and logbook.enter.calls.size == 1

  perform(:roll(Cup.roll()))
}

// Makes a move for either side.
pub fn perform(move: Move) {
  // This very move is entered, once, and the race is then saved.
  claim before logbook.enter(entered) { entered == move }
  claim logbook.enter(move) called and logbook.enter.calls.size == 1
  claim after logbook.enter returned _ { logbook.save called }

  // The page can be closed at any moment, so that's done before any of the move is seen.
  claim before stage.show(_, _) { logbook.enter called and logbook.save called }

  race = stage.race
  logbook.enter(move)
  logbook.save()
  stage.act_out(race, move)
}
