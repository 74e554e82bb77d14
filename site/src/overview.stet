// The whole fence at a glance. Each lane is solid as far as the last rest, and pale for the ground
// that's at stake.
import ./game
import ./logbook
import ./rules/race { Race, Side }
import ./strip { Strip }

pub view Overview(race: Race) {
  <div class="overview">
    <h2 class="fence-name">{logbook.setup.course.title()}</h2>
    <Lane race={race} side={:red}/>
    <div class="ground"><Strip fence={race.fence}/></div>
    <Lane race={race} side={:blue}/>
  </div>
}

view Lane(race: Race, side: Side) {
  live kangaroo = race.kangaroo(side)
  live finish = race.fence.finish()

  <div class="lane side-{side.name}">
    <strong>{game.name_of(side)}</strong>
    <svg
      viewBox="0 0 {@finish} 1"
      preserveAspectRatio="none"
      role="img"
      aria-label="{game.name_of(side)} last rested at post {@kangaroo.last_rest}"
    >
      <rect class="reached" width={min(@kangaroo.post, @finish)} height="1"/>
      <rect class="saved" width={@kangaroo.last_rest} height="1"/>
    </svg>
    <span class="score"><b>"{min(@kangaroo.post, @finish)}"</b>" / {@finish}"</span>
  </div>
}
