import json
import test_tabs { BrowserTab, css, open_tab, wait }
import ./rules/course { Course }
import ./rules/cup { Cup }
import ./rules/design { Design }
import ./rules/dice { Die, Roll, Slot }
import ./rules/fence { Fence }
import ./rules/race { Move, Race }
import ./saved { SavedRace }
import ./setup { Opponent }

// Gives these rolls in order.
pub data LoadedCup { rolls: List<Roll> }

pub LoadedCup is Cup {
  fn roll(edit self) -> Roll { @rolls.remove(0) }
}

pub fn roll(tab: BrowserTab) {
  tab.click(css("#roll"))
  wait(450ms)
}

// Rolls, and keeps a die, which is the left one unless another is asked for.
pub fn hop(tab: BrowserTab, slot: Slot = 0) {
  roll(tab)
  tab.click(css(".die:nth-of-type({slot + 1})"))
  wait(1600ms)
}

pub fn rest(tab: BrowserTab) {
  tab.click(css("#rest"))
  wait(750ms)
}

pub fn commentary(tab: BrowserTab) -> List<Text> { tab.texts(css(".commentary > *")) }

// The label of each bar in the chart.
pub fn gamble_labels(tab: BrowserTab) -> List<Text> {
  List.filled_by(tab.count(css(".gamble")), at => tab.name_of(css(".gamble:nth-of-type({at + 1})")))
}

// This is none if no race has been saved.
pub fn saved_moves(tab: BrowserTab) -> List<Move>? {
  json.decode<SavedRace>(try tab.stored(:local, "race")).moves
}

// The page uses no frames, and waiting is quicker with few of them.
pub fn open_page() -> BrowserTab {
  tab = open_tab("/")
  tab.set_frame_rate(1)
  tab
}

// What New race calls each opponent.
pub table option_for(opponent: Opponent) -> Str {
  :boomer => "Boomer the page, who knows the odds"
  :joey   => "Joey the page, young and timid"
  :friend => "A friend taking turns on this screen"
}

// Opens a tab, and starts a race from New race. A fence of one's own is put in the list first.
pub fn start_race(opponent: Opponent, course: Course = :rabbit) -> BrowserTab {
  tab = open_list(if course is :own(built) { [built] } else { [] })
  tab.click(option_for(opponent))
  tab.click("{course.title()} {course.fence().finish()} posts")
  tab.click("Start")
  tab
}

// These run the Rabbit Fence in one turn, by posts 6, 15, 24, 33, 42, 52 and 62.
pub const winning_run = triples([6, 3, 6, 3, 6, 4, 6])

// Rusty rests at post 4, and Misty then runs home.
pub const comeback = triples([4]) + winning_run

// Plays all of `comeback` but its last roll, from a cup that's loaded with it.
pub fn race_to_mistys_last_hop() -> BrowserTab {
  tab = start_race(:friend)
  hop(tab)
  rest(tab)
  for _ in 0..6 { hop(tab) }

  tab
}

pub fn triples(faces: [Die]) -> List<Roll> { faces.map(die => [die, die, die]) }

// The moves that roll each of these, and keep its left die.
pub fn hops_of(rolls: [Roll]) -> List<Move> { rolls.flat_map(roll => [Move.roll(roll), :keep(0)]) }

// Each of the moves has to be legal.
pub fn after_moves(take race: Race, moves: [Move]) -> Race {
  for move in moves { expect race.play(move) }

  race
}

pub fn creek() -> Design {
  Design { name: "Creek", fence: Fence("...~~~~~..~~~~.~~~~~") }
}

pub const creek_ditches: List<Int> = [3, 4, 5, 6, 7, 10, 11, 12, 13, 15, 16, 17, 18, 19]

// A fence as it's saved, whether or not it keeps the rules.
pub fn saved_fence(name: Str, sketch: Str) -> Text {
  json.fill(`{"name":?,"fence":{"ditches":?}}`, name, sketch.bytes.map(mark => mark == '~'))
}

pub fn broken_fences() -> List<Text> {
  [
    saved_fence("Wide", "...~~~~~~..........."),
    saved_fence("Wet start", "~..................."),
    saved_fence("Empty", ""),
    saved_fence("Short", ".".repeat(19)),
    saved_fence("Long", ".".repeat(101)),
    saved_fence(" ", ".".repeat(20)),
    saved_fence("x".repeat(25), ".".repeat(20)),
    saved_fence("dingo fence", ".".repeat(20)),
    `{"name":"No fence"}`,
    "null",
  ]
}

pub fn open_list(designs: List<Design>) -> BrowserTab {
  tab = open_page()
  tab.store(:local, "fences", json.encode(designs))
  tab.click("New race")
  tab
}

pub fn edit_creek() -> BrowserTab {
  tab = open_list([creek()])
  tab.click("Edit Creek")
  tab
}

// What New race lists after the standard three.
pub fn own_fences(tab: BrowserTab) -> List<Text> {
  listed = tab.texts(css(".listed label"))
  expect listed[..3].join(", ")
    == "Home Paddock 40 posts, Rabbit Fence 60 posts, Dingo Fence 100 posts"
  listed[3..]
}

pub fn switch_posts(tab: BrowserTab, posts: [Int]) {
  for post in posts { tab.click("Ditch at post {post}") }
}

pub fn ditches_in_editor(tab: BrowserTab) -> List<Int> {
  tab.texts(css(".posts [aria-pressed=true]")).map(post => post.to_int() else panic("it's a post"))
}

pub fn refusals(tab: BrowserTab) -> List<Text> { tab.texts(css(".editor [role=alert]")) }

pub fn save_as(tab: BrowserTab, name: Str) {
  tab.type("Name", name)
  tab.click("Save")
}

pub fn firm_posts(fence: Fence) -> List<Int> {
  List.filled_by(fence.finish(), post => post).filter(post => not fence.is_ditch(post))
}

// The longest fences that can be built: the barest, the wettest and the slowest to work out.
pub fn extreme_fences() -> List<Fence> {
  [
    Fence(".".repeat(100)),
    Fence("...." + ".~~~~~".repeat(16)),
    Fence(".".repeat(76) + ".~~~~~".repeat(4)),
  ]
}
