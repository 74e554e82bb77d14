// Chances are whole numbers of billionths, so that they compare exactly and add up the same way in
// every browser.
import ./dice

pub const certain = 1_000_000_000
pub const one_percent = certain / 100

pub type Chance = Int where 0 <= it <= certain

// Rank the six faces from worst to best. These are the numbers of rolls in which each is the best
// of the three dice: the nth is n³ − (n − 1)³.
const rolls_by_rank: [u8; 6] = [1, 7, 19, 37, 61, 91]

// The chance of someone who rolls three dice and keeps the best, given the chance for each face.
pub fn best_of_three(take by_face: [Chance; 6]) -> Chance {
  sort_six(edit by_face)
  var total = 0
  for rank, chance in by_face { total += chance * rolls_by_rank[rank] }

  total / dice.possible_rolls
}

// A long fence needs a million of these, and for six items this is much quicker than `sort`.
fn sort_six(edit chances: [Chance; 6]) {
  for next in 1..6 {
    for at in reverse 0..next {
      if chances[at] <= chances[at + 1] { break }
      chances.swap(at, at + 1)
    }
  }
}
