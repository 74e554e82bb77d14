import ./rules/dice { Die }

const pips: List<List<(Int, Int)>> = [
  [(0, 0)],
  [(-1, 1), (1, -1)],
  [(-1, 1), (0, 0), (1, -1)],
  [(-1, -1), (-1, 1), (1, -1), (1, 1)],
  [(-1, -1), (-1, 1), (0, 0), (1, -1), (1, 1)],
  [(-1, -1), (-1, 0), (-1, 1), (1, -1), (1, 0), (1, 1)],
]

// A die for use inside an <svg>, 32 units wide and centered on the origin. Its colors come from the
// variables --face, --edge and --pip.
pub view DieFace(die: Die?) {
  <rect x="-16" y="-16" width="32" height="32" rx="7" class.blank={die is none}/>
  if die is some(shown) {
    for i, (x, y) in pips[shown - 1] key i { <circle cx={x * 8} cy={y * 8} r="3"/> }
  }
}
