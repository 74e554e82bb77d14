// The race that's on the screen, and the actions that move it on.
import ./logbook
import ./motion { Motion }
import ./rules/boomer
import ./rules/cup { Cup }
import ./rules/dice { Slot }
import ./rules/joey
import ./rules/odds { Odds }
import ./rules/race { Move, Race, Side }
import ./setup { Setup }
import ./sound

// The rival pauses before each move, so that a person can follow it.
const thinking_time = 900ms

// Only the tab that moved last plays for the rival. Another takes over after this long, which is
// more than any move takes, in case that one has been closed.
const takeover_time = 4s

pub var acting = Motion.still
pub var races_shown = 0
var is_following = false

pub live lineup = logbook.lineup
pub live story = logbook.story

// The picture and the words stay a move behind until a hop or a rest has been acted out.
live steps_shown = @story.steps.size - if @acting.hides_result() { 1 } else { 0 }
pub live last_step = @story.steps.get(@steps_shown - 1)
pub live now = if @acting.hides_result() { @story.steps[@steps_shown].before } else { @story.now }

pub live is_under_way = not @story.steps.is_empty() and @now.winner() is none
pub live is_rivals_turn = @lineup.is_rival(@now.turn) and @now.winner() is none

// The odds take a moment to work out, so they follow the course and not the rest of the lineup.
live course = @lineup.course
pub live chances = Odds(@course.fence())

live is_awaiting_person = @acting == :still and not @is_rivals_turn and @now.winner() is none
pub live can_roll = @is_awaiting_person and @now.roll is none
pub live can_keep = @is_awaiting_person and @now.roll is not none
pub live can_rest = @is_awaiting_person and @now.allows(:rest)

pub fn name_of(side: Side) -> Text { @lineup.name_of(side) }

pub fn start(chosen: Setup) {
  claim logbook.begin(chosen) called and logbook.save called

  clear_stage()
  @is_following = false
  logbook.begin(chosen)
  logbook.save()
}

pub fn follow_other_tab() {
  clear_stage()
  @is_following = true
  logbook.load()
}

fn clear_stage() {
  act_out.stop()
  @acting = :still
  @races_shown += 1
}

// Going first is a small advantage, so it alternates.
pub fn rematch() {
  // The opponent, the names and the fence stay the same.
  spec was = old logbook.lineup
  claim logbook.begin(Setup { ..was, first: was.first.other() }) called

  start(Setup { ..@lineup, first: @lineup.first.other() })
}

task rival_plays {
  run while @is_rivals_turn and @acting == :still
  restart on @races_shown

  // The rival can't start over to get out of a race that it's losing.
  claim never uses logbook.begin

  await sleep(if @is_following { takeover_time } else { thinking_time })
  move_for_rival()
}

fn move_for_rival() {
  // This race's rival is asked once, and the other isn't asked.
  spec opponent = old logbook.lineup.opponent
  claim boomer.next_move.calls.size == if opponent == :boomer { 1 } else { 0 }
  claim joey.next_move.calls.size == if opponent == :joey { 1 } else { 0 }

  // It's asked about the race as it stands, and is given this fence's odds.
  spec race = old logbook.story.now
  spec fence_odds = Odds(old logbook.lineup.course.fence())
  claim before joey.next_move(odds, asked) { asked == race and odds == fence_odds }
  claim before boomer.next_move(odds, asked) { asked == race and odds == fence_odds }

  // Its answer is played, whatever it is, and no other dice are looked at.
  claim logbook.enter.calls.size == 1
  claim before logbook.enter(move) {
    boomer.next_move returned move or joey.next_move returned move
  }

  claim never uses Cup except [boomer.next_move, joey.next_move]

  // Whichever rival it is, it only rests when its chances on this fence favor resting.
  spec outlook = fence_odds.outlook(race.standing)
  claim before logbook.enter(move) {
    if move is :rest { outlook.if_resting > outlook.if_hopping }
  }

  if not @lineup.is_rival(@story.now.turn) { panic("the rival only moves on its own turn") }
  match @lineup.opponent {
    :boomer => perform(boomer.next_move(@chances, @story.now))
    :joey => perform(joey.next_move(@chances, @story.now))
    :friend => panic("a friend makes their own moves")
  }
}

pub type Choice = roll | keep(Slot) | rest

spec fn choice_of(move: Move) -> Choice {
  match move {
    :roll(_) => :roll
    :keep(slot) => :keep(slot)
    :rest => :rest
  }
}

spec fn is_open(race: Race, choice: Choice) -> Bool {
  match choice {
    :roll => race.winner() is none and race.roll is none
    :keep(slot) => race.allows(:keep(slot))
    :rest => race.allows(:rest)
  }
}

pub fn choose(choice: Choice) {
  // A press makes one move if it's legal, it's a person's turn and nothing is being acted out.
  // Otherwise it makes none, and takes no dice.
  spec race = old logbook.story.now
  spec is_persons_turn = race.turn == :red or old logbook.lineup.opponent == :friend
  spec is_accepted = is_persons_turn and old @acting == :still and is_open(race, choice)
  claim logbook.enter.calls.size == if is_accepted { 1 } else { 0 }
  claim Cup.roll.calls.size == if is_accepted and choice == :roll { 1 } else { 0 }
  claim before logbook.enter(move) { race.allows(move) }

  // The move is the one that was chosen.
  claim before logbook.enter(move) { choice_of(move) == choice }

  // Its dice are the ones that came from the cup.
  claim before logbook.enter(move) {
    if move is :roll(roll) { Cup.roll returned roll }
  }

  match choice {
    :roll => if @can_roll { roll_for_person() }
    :keep(slot) => if @can_keep { perform(:keep(slot)) }
    :rest => if @can_rest { perform(:rest) }
  }
}

fn roll_for_person() {
  // Dice are taken once, and can't be thrown away.
  claim Cup.roll.calls.size == 1 and logbook.enter.calls.size == 1

  perform(:roll(Cup.roll()))
}

fn perform(move: Move) {
  // This very move is entered, once, and the race is then saved.
  claim before logbook.enter(entered) { entered == move }
  claim logbook.enter(move) called and logbook.enter.calls.size == 1
  claim after logbook.enter returned _ { logbook.save called }

  // The page can be closed at any moment, so that's done before any of the move is seen.
  claim before show(_, _) { logbook.enter called and logbook.save called }

  race = @now
  logbook.enter(move)
  logbook.save()
  @is_following = false
  act_out(race, move)
}

// The waits here match the animations in the style sheets.
action act_out(race: Race, move: Move) {
  restart if running

  match move {
    :roll(_) => await throw_dice()
    :keep(slot) => await hop(race, slot)
    :rest => await doze()
  }

  @acting = :still
  if @now.winner() is not none { sound.fanfare() }
}

fn throw_dice() {
  sound.rattle()
  await show(:rolling, 400ms)
}

fn hop(race: Race, slot: Slot) {
  post = race.landing(slot) else panic("a die is only kept after a roll")
  sound.boing(post - race.standing.mover.post)
  await show(:hopping(slot), 600ms)
  if race.fence.is_ditch(post) {
    sound.splash()
    await show(:sinking(slot), 900ms)
  }
}

fn doze() {
  sound.sigh()
  await show(:dozing, 700ms)
}

fn show(motion: Motion, time: Duration) {
  @acting = motion
  await sleep(time)
}
