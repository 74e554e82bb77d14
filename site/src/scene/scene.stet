// The picture of the race. It slides along the fence to follow the kangaroo whose turn it is.
import ../game
import ../motion { Motion }
import ../rules/race { Race, Side }
import ./backdrop { Backdrop }
import ./finish { Confetti }
import ./ground { Ground }
import ./layout { x_of }
import ./racer { Racer }
import ./reach { Reach }

pub view Scene(race: Race, motion: Motion) {
  live scrolled = x_of(min(race.standing.mover.post, race.fence.finish()))

  <div class="frame">
    <svg
      class="scene"
      viewBox="0 0 {layout.width} {layout.height}"
      preserveAspectRatio="xMinYMax slice"
      role="img"
      aria-label={describe(race)}
    >
      <Backdrop scrolled={@scrolled}/>
      <g class="lead-in">
        <g class="sliding" style.translate="{-@scrolled}px">
          <Ground fence={race.fence}/>
          if race.standing.mover.stake() > 0 {
            <RestFlag side={race.turn} post={race.standing.mover.last_rest}/>
          }
          if motion == :still and race.winner() is none { <Reach race={race}/> }
          for side in [race.turn.other(), race.turn] {
            <Racer race={race} side={side} motion={motion}/>
          }
        </g>
      </g>
      if race.winner() is some(side) { <Confetti side={side}/> }
    </svg>
  </div>
}

view RestFlag(side: Side, post: Int) {
  <g class="flag side-{side.name}" transform="translate({x_of(post)} {layout.ground - 70})">
    <path d="M 0 0 V -50 l 28 9 l -28 9"/>
  </g>
}

// For a screen reader, which is told of the ditches as far as the longest hop.
fn describe(race: Race) -> Text {
  if race.winner() is some(side) { return "{game.name_of(side)} is home." }

  from = race.standing.mover.post
  ditches = List.filled_by(12, i => from + i + 1).filter(post => race.fence.is_ditch(post))
  listed = if ditches.is_empty() { "none" } else { ditches.map(post => "{post}").join(", ") }
  "The fence at post {from}. Ditches just ahead: {listed}."
}
