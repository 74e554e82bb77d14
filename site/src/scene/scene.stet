// The picture of the race. It slides along the fence to follow the kangaroo whose turn it is.
import ../motion { Motion }
import ../rules/race { Race, Side }
import ./backdrop { Backdrop }
import ./ground { Ground }
import ./layout { x_of }
import ./racer { Racer }

pub view Scene(race: Race, motion: Motion) {
  live scrolled = x_of(race.standing.mover.post)

  <svg
    class="scene"
    viewBox="0 0 {layout.width} {layout.height}"
    preserveAspectRatio="xMinYMax slice"
    role="img"
    aria-label="The fence"
  >
    <Backdrop scrolled={@scrolled}/>
    <g class="lead-in">
      <g class="sliding" style.translate="{-@scrolled}px">
        <Ground fence={race.fence}/>
        for side in [Side.blue, Side.red] {
          <Racer race={race} side={side} motion={motion}/>
        }
      </g>
    </g>
  </svg>
}
