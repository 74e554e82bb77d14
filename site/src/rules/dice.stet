// Dice as plain values. Nothing here can roll one.

pub type Die = Int where 1 <= it <= 6

// The three dice of one hop, and the place of one among them.
pub type Roll = [Die; 3]
pub type Slot = Int where 0 <= it < 3

pub const faces: [Die; 6] = [1, 2, 3, 4, 5, 6]
pub const possible_rolls = 6 * 6 * 6
