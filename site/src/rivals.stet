// Plays the turns of Boomer and Joey, and hands that job from tab to tab.
import ./game
import ./logbook
import ./rules/boomer
import ./rules/cup { Cup }
import ./rules/joey
import ./rules/odds { Odds }
import ./stage

// A rival pauses before each move, so that a person can follow it.
const thinking_time = 900ms

// Only the tab that moved last plays for the rival. Another takes over after this long, which is
// more than any move takes, in case that one has been closed.
const takeover_time = 4s

task rival_plays {
  run while game.is_rivals_turn and stage.motion == :still
  restart on stage.times_cleared

  // The rival can't start over to get out of a race that it's losing.
  claim never uses logbook.begin

  await sleep(if logbook.was_last_saved_elsewhere { takeover_time } else { thinking_time })
  move_for_rival()
}

fn move_for_rival() {
  // This race's rival is asked once, and the other isn't asked.
  spec opponent = old logbook.setup.opponent
  claim boomer.next_move.calls.size == if opponent == :boomer { 1 } else { 0 }
  claim joey.next_move.calls.size == if opponent == :joey { 1 } else { 0 }

  // It's asked about the race as it stands, and is given this fence's odds.
  spec race = old logbook.history.now
  spec fence_odds = Odds(old logbook.setup.course.fence())
  claim before joey.next_move(odds, asked) { asked == race and odds == fence_odds }
  claim before boomer.next_move(odds, asked) { asked == race and odds == fence_odds }

  // Its answer is played, whatever it is, and no other dice are looked at.
  claim logbook.enter.calls.size == 1
  claim before logbook.enter(move) {
    boomer.next_move returned move or joey.next_move returned move
  }

  claim never uses Cup except [boomer.next_move, joey.next_move]

  // Whichever rival it is, it only rests when its chances on this fence favor resting.
  spec outlook = fence_odds.outlook(race.standing)
  claim before logbook.enter(move) {
    if move is :rest { outlook.if_resting > outlook.if_hopping }
  }

  if not logbook.setup.is_rival(logbook.history.now.turn) {
    panic("the rival only moves on its own turn")
  }

  match logbook.setup.opponent {
    :boomer => game.perform(boomer.next_move(game.odds, logbook.history.now))
    :joey => game.perform(joey.next_move(game.odds, logbook.history.now))
    :friend => panic("a friend makes their own moves")
  }
}
