import random
import test_tabs { BrowserTab, css, wait }
import ./helpers {
  LoadedCup, commentary, hop, open_page, rest, roll, saved_moves, start_race, triples, winning_run,
}
import ./rules/dice { Die, Roll }
import ./rules/fence { Fence }
import ./rules/kangaroo { Kangaroo }
import ./rules/race { Standing }
import ./setup { Opponent }
import ./words

with test_tabs

test "a rest passes the dice, and a ditch goes back to the last rest"
    with Cup = LoadedCup { rolls: [[6, 1, 1], [3, 5, 3], [4, 1, 1], [2, 1, 1]] } {
  tab = start_race(:friend)
  hop(tab)
  rest(tab)
  expect commentary(tab) == ["Rusty rested at post 6.", "Misty, roll to hop"]
  roll(tab)
  expect commentary(tab)[1] == "All ditches! Misty, pick your splash"
  tab.click("Keep the 5: Ditch, back to 0")
  wait(2s)
  expect commentary(tab)[0] == "Splash! Misty hit the ditch at post 5 and is back at the start."
  expect tab.is_visible("No spring")
  hop(tab)
  expect commentary(tab)[0] == "Rusty hopped 4 posts to post 10."
  hop(tab)
  expect commentary(tab)[0] == "Splash! Rusty hit the ditch at post 16 and is back at post 6."
}

test "a win ends the race, and the other side starts the rematch"
    with Cup = LoadedCup { rolls: winning_run } {
  set_time_limit(120s)
  tab = start_race(:friend)
  for _ in winning_run { hop(tab) }

  expect commentary(tab) == ["Rusty hopped 10 posts and is home.", "Rusty wins!"]
  expect tab.texts(css(".score")) == ["60 / 60", "0 / 60"] and tab.count(css("#roll")) == 0
  expect tab.count(css(".confetti.side-red")) == 1
  tab.click("Race again")
  expect commentary(tab) == ["The first kangaroo to reach post 60 wins.", "Misty, roll to hop"]
}

test "a hop that ends right on the last post is home too"
    with Cup = LoadedCup { rolls: triples([6, 3, 6, 3, 6, 4, 4]) } {
  set_time_limit(120s)
  tab = open_page()
  for _ in 0..7 { hop(tab) }

  expect commentary(tab) == ["Rusty hopped 8 posts and is home.", "Rusty wins!"]
}

// The rest of this file runs whole races on the page, beside a plain model that's written from
// README.md. The model shares only the odds with the page, and odds.tests checks those.
const paddock = "...~..~.~~~.~~~~.~~.~..~..~~~~.~~~~.~..."
const rolls = shuffled_rolls()

fn shuffled_rolls() -> List<Roll> {
  var every_roll: List<Roll> =
    List.filled_by(216, code => [Die(code / 36 + 1), Die(code / 6 % 6 + 1), Die(code % 6 + 1)])
  var generator = random.new(1)
  generator.shuffle(edit every_roll)
  every_roll
}

data Runner { name: Text, post: Int = 0, last_rest: Int = 0 }
data Call { name: Text, standing: Standing, deed: Text }

data Model {
  runners: [Runner; 2],
  turn: Int = 0,
  spring: Int = 0,
  dice: Roll? = none,
  moves: List<Move> = [],
  calls: List<Call> = [],
}

fn Model.is_over(self) -> Bool { @runners.any(runner => runner.post >= paddock.size) }

fn Model.rolls_used(self) -> Int { @moves.count(move => move is :roll(_)) }

fn Model.standing(self) -> Standing {
  mover = @runners[@turn]
  Standing {
    mover: Kangaroo { post: mover.post, last_rest: mover.last_rest, spring: Die.of(@spring) },
    waiting_at: @runners[1 - @turn].post,
  }
}

// Returns false if the key does nothing now.
fn Model.press(edit self, key: Str) -> Bool {
  if @dice is some(dice) {
    number = key.to_int() else return false
    @moves.push(:keep(number - 1))
    @keep(dice[number - 1])
  } else if key == "h" {
    @dice = rolls[@rolls_used()]
    @moves.push(:roll(rolls[@rolls_used()]))
  } else if key == "r" and @spring > 0 {
    @moves.push(:rest)
    @note_call("rested")
    @end_turn_at(@runners[@turn].post)
  } else {
    return false
  }

  true
}

fn Model.keep(edit self, die: Int) {
  post = @runners[@turn].post + @spring + die
  is_wet = post < paddock.size and paddock[post] == '~'
  if @spring > 0 {
    @note_call(if is_wet { "fell" } else { "landed" })
  }

  @dice = none
  @runners[@turn].post = post
  @spring = die
  if is_wet { @end_turn_at(@runners[@turn].last_rest) }
}

fn Model.note_call(edit self, deed: Str) {
  call = Call { name: @runners[@turn].name, standing: @standing(), deed }
  @calls.push(call)
}

fn Model.end_turn_at(edit self, post: Int) {
  @runners[@turn].post = post
  @runners[@turn].last_rest = post
  @spring = 0
  @turn = 1 - @turn
}

fn Model.is_rivals_turn(self) -> Bool {
  @runners[@turn].name is "Boomer" | "Joey" and not @is_over()
}

fn Model.best_key(self, odds: Odds) -> Text {
  if @dice is some(dice) {
    ranked = [1, 2, 3].sorted_by(n => (-odds.if_keeping(@standing(), dice[n - 1]), -dice[n - 1]))
    return "{ranked[0]}"
  }

  outlook = odds.outlook(@standing())
  if @spring > 0 and outlook.if_resting > outlook.if_hopping { "r" } else { "h" }
}

fn Model.joeys_key(self, odds: Odds) -> Text {
  from = @runners[@turn].post + @spring
  wet = [1, 2, 3, 4, 5, 6].filter(die => from + die < paddock.size and paddock[from + die] == '~')
  dice = @dice else {
    doomed = rolls.count(roll => roll.all(die => wet.has(die)))
    return if doomed > rolls.size / 2 and @best_key(odds) == "r" { "r" } else { "h" }
  }

  home = dice.filter(die => from + die >= paddock.size).min()
  firm = dice.filter(die => not wet.has(die)).min()
  kept = home else firm else dice.min() else panic("a roll has dice")
  "{(dice.find(kept) else panic("it came from the roll")) + 1}"
}

fn expect_same_race(tab: BrowserTab, model: Model) {
  expect saved_moves(tab) == model.moves
  expect tab.texts(css(".score b"))
    == model.runners.map(runner => "{min(runner.post, paddock.size)}")

  var offered = List<Text>()
  if model.dice is none and not model.is_over() {
    offered = if model.spring == 0 { ["Hop"] } else { ["Hop on", "Rest"] }
  }

  expect tab.texts(css(".choices button:not([disabled]) strong")) == offered
  expect tab.count(css("button.die:not([disabled])")) == if model.dice is none { 0 } else { 3 }
}

fn expect_same_chart(tab: BrowserTab, calls: [Call], odds: Odds) {
  edges = tab.texts(css(".edge"))
  expect edges.size == calls.size
  for at, call in calls {
    bar = ".gamble:nth-of-type({at + 1}):has(.did-{call.deed})"
    outlook = odds.outlook(call.standing)
    expect tab.name_of(css(bar))
      .starts_with("{at + 1}. {call.name} at post {call.standing.mover.post}:")
    expect edges[at] == words.signed_points(outlook.if_hopping - outlook.if_resting)
  }
}

test "a race of random keys and reloads goes as the model says, and so does its chart"
    with Cup = LoadedCup { rolls } {
  set_time_limit(240s)
  (opponent, name) = each((Opponent.boomer, "Boomer"), (:joey, "Joey"), (:friend, "Misty"))
  tab = start_race(opponent, :paddock)

  paddock_odds = Odds(Fence(paddock))
  keys = ["h", "h", "r", "1", "2", "3"]
  var model = Model { runners: [Runner { name: "Rusty" }, Runner { name }] }
  var generator = random.new(1)
  while not model.is_over() {
    // Half of the keys are good moves, or two careless friends would take too long to get home.
    key = if generator.below(2) == 0 {
      model.best_key(paddock_odds)
    } else {
      keys[generator.below(6)]
    }

    tab.press(key)
    if model.press(key) {
      wait(200ms)
      tab.press(keys[generator.below(6)])  // This comes while the move is in the air.
    }

    wait(1400ms)
    if generator.below(12) == 0 { tab.reload() }
    if model.is_rivals_turn() {
      tab.press(keys[generator.below(6)])
      wait(1m)
      while model.is_rivals_turn() {
        expect model.press(
          if opponent == :joey {
            model.joeys_key(paddock_odds)
          } else {
            model.best_key(paddock_odds)
          }
        )
      }
    }

    expect_same_race(tab, model)
    expect Cup.roll.calls.size == model.rolls_used()
  }

  expect_same_chart(tab, model.calls, paddock_odds)
  expect Set.of(model.calls.map(call => call.deed)).size == 3
}
