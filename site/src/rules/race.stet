// A race between two kangaroos. One hops until it rests or falls, and then it's the other's turn.
import json { Json }
import ./dice { Die, Roll, Slot }
import ./fence { Fence, Post }
import ./kangaroo { Kangaroo, resting_at }

pub type Side = red | blue
pub Side is Json

pub fn Side.other(self) -> Side {
  if self == :red { :blue } else { :red }
}

// A hop takes two moves: the dice are rolled, and then one of them is kept.
pub type Move = roll(Roll) | keep(Slot) | rest
pub Move is Json

// Where the two kangaroos are. A turn always ends at a rest, so a post says all that there is to
// know about the one that's waiting.
pub data Standing { mover: Kangaroo, waiting_at: Post }

pub type Race {
  pub readonly fence: Fence,
  pub readonly turn: Side,
  pub readonly standing: Standing,
  pub readonly roll: Roll?,
}
  // Nobody is ever left in a ditch, or has one to go back to.
  claim not @fence.is_ditch(@standing.mover.post) and not @fence.is_ditch(@standing.waiting_at)
  claim not @fence.is_ditch(@standing.mover.last_rest)
  // A fall never carries a kangaroo forward.
  claim @standing.mover.last_rest <= @standing.mover.post
  // There are never two winners.
  claim @standing.waiting_at < @fence.finish() and @standing.mover.last_rest < @fence.finish()

pub fn Race.new(fence: Fence, first: Side) -> Race {
  claim result.fence == fence and result.turn == first and result.roll is none
  claim every side: Side {
    result.kangaroo(side) == Kangaroo { post: 0, last_rest: 0, spring: none }
  }

  Race {
    fence,
    turn: first,
    standing: Standing { mover: resting_at(0), waiting_at: 0 },
    roll: none,
  }
}

pub fn Race.kangaroo(self, side: Side) -> Kangaroo {
  if side == @turn { @standing.mover } else { resting_at(@standing.waiting_at) }
}

pub fn Race.winner(self) -> Side? {
  claim every side: Side {
    (result == side) == (@kangaroo(side).post >= @fence.finish())
  }

  if @standing.mover.post >= @fence.finish() { @turn } else { none }
}

// Where one of the rolled dice leads, or none if there's been no roll.
pub fn Race.landing(self, slot: Slot) -> Post? {
  spec mover = @kangaroo(@turn)
  claim if @roll is some(roll) {
    result == mover.post + (mover.spring else 0) + roll[slot]
  } else {
    result is none
  }

  @standing.mover.landing((try @roll)[slot])
}

pub fn Race.allows(self, move: Move) -> Bool {
  claim result == is_legal(self, move)

  if @winner() is not none { return false }
  match move {
    :roll(_) => @roll is none
    :keep(_) => @roll is not none
    // A turn has at least one hop, so that two timid players can't pass for ever.
    :rest => @roll is none and @standing.mover.spring is not none
  }
}

// This is the only way that a race changes. It returns false if the move isn't allowed now.
pub fn Race.play(edit self, move: Move) -> Bool {
  claim result == is_legal(old self, move)
  claim if result { follows_rules(old self, move, self) } else { identical(self, old self) }

  // Whatever is played, a saved place is never lost and the waiting kangaroo is left alone.
  claim every side: Side {
    @kangaroo(side).last_rest >= (old self).kangaroo(side).last_rest
  }

  claim @kangaroo(old @turn.other()) == old @kangaroo(@turn.other())

  // Nobody gets out of a bad roll by resting or by rolling again.
  claim if old @roll is not none and move is not :keep(_) { identical(self, old self) }

  // A win is never taken away, and the ditches never move.
  claim if old @winner() is not none { identical(self, old self) }
  claim @fence == old @fence

  if not @allows(move) { return false }
  match move {
    :roll(roll) => @roll = roll
    :keep(slot) => @hop((@roll else panic("a die is only kept after a roll"))[slot])
    :rest => @end_turn_at(@standing.mover.post)
  }

  true
}

fn Race.hop(edit self, die: Die) {
  landed = @standing.mover.after_hop(die, @fence)
  @roll = none
  if landed.spring is none { @end_turn_at(landed.post) } else { @standing.mover = landed }
}

fn Race.end_turn_at(edit self, post: Post) {
  proved require post < @fence.finish() and not @fence.is_ditch(post)

  @standing = Standing { mover: resting_at(@standing.waiting_at), waiting_at: post }
  @turn = @turn.other()
}

// The rules as the brief gives them, written without the code that carries them out.
pub spec fn follows_rules(before: Race, move: Move, after: Race) -> Bool {
  waiting = before.turn.other()
  if after.fence != before.fence or after.kangaroo(waiting) != before.kangaroo(waiting) {
    return false
  }

  match move {
    :roll(roll) =>
      after.roll == roll and after.standing == before.standing and after.turn == before.turn
    :keep(slot) => before.roll is some(roll) and is_hop(before, roll[slot], after)
    :rest => ends_turn_at(before, before.kangaroo(before.turn).post, after)
  }
}

pub spec fn is_legal(race: Race, move: Move) -> Bool {
  mover = race.kangaroo(race.turn)
  if mover.post >= race.fence.finish() { return false }
  if race.roll is not none { return move is :keep(_) }
  move is :roll(_) or (move is :rest and mover.spring is not none)
}

spec fn is_hop(before: Race, die: Die, after: Race) -> Bool {
  was = before.kangaroo(before.turn)
  now = after.kangaroo(before.turn)
  covered = if was.spring is some(previous) { die + previous } else { die }
  reached = was.post + covered
  if reached < before.fence.finish() and before.fence.is_ditch(reached) {
    return ends_turn_at(before, was.last_rest, after)
  }

  now.post == reached
    and now.spring == die
    and now.last_rest == was.last_rest
    and after.turn == before.turn
    and after.roll is none
}

spec fn ends_turn_at(before: Race, post: Post, after: Race) -> Bool {
  now = after.kangaroo(before.turn)
  now.post == post
    and now.last_rest == post
    and now.spring is none
    and after.turn != before.turn
    and after.roll is none
}
