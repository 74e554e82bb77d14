// Marks where the next hop can land.
import ../die_face { DieFace }
import ../rules/dice
import ../rules/race { Race }
import ./layout { ground, x_of }

// Each face of a die is drawn under the post that it leads to. After a roll, an arc leads to each
// of the posts that are on offer.
pub view Reach(race: Race) {
  for die in dice.faces {
    post = race.standing.mover.landing(die)
    is_rolled = race.roll is some(roll) and roll.has(die)
    <g
      class="reach"
      class.wet={race.fence.is_ditch(post)}
      class.missed={race.roll is not none and not is_rolled}
    >
      if is_rolled {
        <path class="arc" d={arc(race.standing.mover.post, post)}/>
      }
      <g class="face" transform="translate({x_of(post)} {ground + 75})"><DieFace die={die}/></g>
    </g>
  }
}

fn arc(from: Int, to: Int) -> Text {
  (left, right) = (x_of(from), x_of(to))
  top = ground - 170 - (to - from) * 10
  "M {left} {ground - 60} C {left + 30} {top} {right - 10} {top} {right} {ground - 74}"
}
