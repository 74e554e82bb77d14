// The picture of the race. It slides along the fence to follow the kangaroo whose turn it is.
import ../rules/kangaroo { Kangaroo }
import ../rules/race { Race, Side }
import ./backdrop { Backdrop }
import ./ground { Ground }
import ./layout { x_of }
import ./roo { Roo }

pub view Scene(race: Race) {
  live scrolled = x_of(race.standing.mover.post)

  <svg
    class="scene"
    viewBox="0 0 {layout.width} {layout.height}"
    preserveAspectRatio="xMinYMax slice"
    role="img"
    aria-label="The fence"
  >
    <Backdrop scrolled={@scrolled}/>
    <g class="lead-in">
      <g class="sliding" style.translate="{-@scrolled}px">
        <Ground fence={race.fence}/>
        for side in [race.turn.other(), race.turn] {
          <Racer side={side} kangaroo={race.kangaroo(side)} is_waiting={side != race.turn}/>
        }
      </g>
    </g>
  </svg>
}

view Racer(side: Side, kangaroo: Kangaroo, is_waiting: Bool) {
  <g
    class="racer sliding side-{side.name}"
    style.translate="{x_of(kangaroo.post)}px {layout.ground - 2}px"
  >
    <g class="pose" class.waiting={is_waiting}><Roo spring={kangaroo.spring}/></g>
  </g>
}
