// Works out the chance of winning from any point of a race, if both sides then play their best.
import ./chance { Chance, certain }
import ./dice { Die }
import ./fence { Fence, Post }
import ./kangaroo { Kangaroo, resting_at }
import ./race { Race, Side, Standing }

// A chance counts as settled once another round of working moves it by no more than this.
const settled_within = certain / 10_000_000

// `at_rest[mover][waiting]` is the chance of a kangaroo that starts its turn at one post, while the
// other waits at another.
pub type Odds { fence: Fence, at_rest: List<List<Chance>> }

// The mover's chance of winning if it hops now, and if it rests now.
pub data Outlook { if_hopping: Chance, if_resting: Chance }

// Rests only move forward, so each pair of posts depends only on itself and on pairs further on.
pub fn Odds.new(fence: Fence) -> Odds {
  size = fence.finish()

  // Each chance starts out even, and stays so if neither kangaroo can ever get home.
  var odds = Odds { fence, at_rest: List.filled(size, List.filled(size, Chance(certain / 2))) }
  for behind in reverse 0..size {
    for ahead in reverse behind..size {
      if not fence.is_ditch(behind) and not fence.is_ditch(ahead) { odds.settle(behind, ahead) }
    }
  }

  odds
}

// If both kangaroos fall, the race is back where it was. So the chance of each depends on the
// other's, and they're worked out in turn until they stop changing.
fn Odds.settle(edit self, behind: Post, ahead: Post) {
  loop {
    previous = @at_rest[ahead][behind]
    @at_rest[behind][ahead] = @if_hopping(Standing { mover: resting_at(behind), waiting_at: ahead })
    @at_rest[ahead][behind] = @if_hopping(Standing { mover: resting_at(ahead), waiting_at: behind })
    if (@at_rest[ahead][behind] - previous).abs() <= settled_within { return }
  }
}

pub fn Odds.outlook(self, standing: Standing) -> Outlook {
  Outlook {
    if_hopping: @if_hopping(standing),
    if_resting: @if_turn_ends(standing.mover.post, standing.waiting_at),
  }
}

// The mover's chance of winning if it keeps this die.
pub fn Odds.if_keeping(self, standing: Standing, die: Die) -> Chance {
  @rest_of_turn(standing).if_keeping(launch_of(standing.mover), die, @fence)
}

// One side's chance of winning as the race stands, counting any dice that have been rolled.
pub fn Odds.of_winning(self, race: Race, side: Side) -> Chance {
  for_mover = @for_mover(race)
  if side == race.turn { for_mover } else { certain - for_mover }
}

pub fn of_going_first(fence: Fence) -> Chance { Odds(fence).of_winning(Race(fence, :red), :red) }

fn Odds.for_mover(self, race: Race) -> Chance {
  if race.winner() is not none { return certain }
  if race.roll is some(roll) {
    return roll.map(die => @if_keeping(race.standing, die)).max() else panic("a roll has dice")
  }

  outlook = @outlook(race.standing)
  if race.allows(:rest) { max(outlook.if_hopping, outlook.if_resting) } else { outlook.if_hopping }
}

fn Odds.if_hopping(self, standing: Standing) -> Chance {
  @rest_of_turn(standing).if_hopping_from(launch_of(standing.mover), @fence)
}

fn Odds.if_turn_ends(self, post: Post, waiting_at: Post) -> Chance {
  certain - @at_rest[waiting_at][post]
}

// The mover's chances for what's left of one turn. `if_resting` goes by the post. A hop's chance
// depends only on its *launch*, which is the post plus the spring, so `if_hopping` goes by that.
type Turn { if_falling: Chance, if_resting: List<Chance>, if_hopping: List<Chance> }

fn launch_of(mover: Kangaroo) -> Post { mover.post + (mover.spring else 0) }

fn Odds.rest_of_turn(self, standing: Standing) -> Turn {
  finish = @fence.finish()
  var turn = Turn {
    if_falling: @if_turn_ends(standing.mover.last_rest, standing.waiting_at),
    if_resting: List.filled_by(finish, post => @if_turn_ends(post, standing.waiting_at)),
    if_hopping: List.filled(finish, Chance(0)),
  }

  for launch in reverse launch_of(standing.mover)..finish {
    var by_face = [Chance(0); 6]
    for die in dice.faces { by_face[die - 1] = turn.if_keeping(launch, die, @fence) }

    turn.if_hopping[launch] = chance.best_of_three(by_face)
  }

  turn
}

fn Turn.if_hopping_from(self, launch: Post, fence: Fence) -> Chance {
  if launch >= fence.finish() { certain } else { @if_hopping[launch] }
}

fn Turn.if_keeping(self, launch: Post, die: Die, fence: Fence) -> Chance {
  post = launch + die
  if post >= fence.finish() { return certain }
  if fence.is_ditch(post) { return @if_falling }
  max(@if_hopping_from(post + die, fence), @if_resting[post])
}
