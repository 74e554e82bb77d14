// A bar for each gamble, which goes up if hopping was better and down if resting was.
import icons { Icon }
import ../game
import ../rules/chance { one_percent }
import ../rules/race { Side }
import ../rules/review { Gamble, Outcome }
import ../words

// Each half of the chart has at least this much room.
const least_extent = 5 * one_percent

pub view GambleChart(gambles: [Gamble], picked: Int, on.pick: Int) {
  live top = max(least_extent, gambles.map(gamble => gamble.edge()).max() else 0)
  live bottom = min(-least_extent, gambles.map(gamble => gamble.edge()).min() else 0)

  fn percent_of_height(edge: Int) -> F64 { F64(edge) * 100.0 / F64(@top - @bottom) }

  <div class="gamble-chart">
    <div class="axis">
      <span>"▲ Hopping was better"</span>
      <span>"▼ Resting was better"</span>
    </div>
    <div class="bars" role="group" aria-label="Gambles, in order">
      for gamble in gambles {
        <button
          class="plain gamble side-{gamble.race.turn.name}"
          class.faulted={not gamble.verdict().is_sound}
          aria-label={describe(gamble)}
          aria-pressed={gamble.number == picked}
          on.click={on.pick(gamble.number)}
        >
          <span class="plot">
            <span class="below-zero" style.top="{percent_of_height(@top)}%"></span>
            <span
              class="bar"
              class.down={gamble.edge() < 0}
              style.top="{percent_of_height(@top - max(gamble.edge(), 0))}%"
              style.height="{percent_of_height(gamble.edge().abs())}%"
            >
              <span class="edge">{words.signed_points(gamble.edge())}</span>
            </span>
          </span>
          <OutcomeIcon outcome={gamble.outcome}/>
          <Mark is_sound={gamble.verdict().is_sound}/>
        </button>
      }
    </div>
    <Legend/>
    <Stepper picked={picked} count={gambles.size} on.pick={on.pick(value)}/>
  </div>
}

fn describe(gamble: Gamble) -> Text {
  name = game.name_of(gamble.race.turn)
  "{gamble.number}. {name} at post {gamble.race.standing.mover.post}: {gamble.verdict().label}"
}

view OutcomeIcon(outcome: Outcome) {
  <span class="outcome did-{outcome.name}">
    match outcome {
      :landed => <Icon name={icons.redo}/>
      :fell => <Icon name={icons.droplets}/>
      :rested => <Icon name={icons.flag_triangle_right}/>
    }
  </span>
}

view Mark(is_sound: Bool) {
  <span class="mark" class.wrong={not is_sound}>
    <Icon name={if is_sound { icons.check } else { icons.x }}/>
  </span>
}

view Legend() {
  <ul class="legend">
    for side in Side.all {
      <li class="side-{side.name}"><span class="swatch"></span>{game.name_of(side)}</li>
    }
    for outcome in Outcome.all {
      <li><OutcomeIcon outcome={outcome}/>{words.deed(outcome)}</li>
    }
    <li><Mark is_sound={true}/>"Good call"</li>
    <li><Mark is_sound={false}/>"Poor call"</li>
  </ul>
}

// On a phone, the bars of a long race are too thin to tap.
view Stepper(picked: Int, count: Int, on.pick: Int) {
  <div class="stepper">
    <button class="ghost" disabled={picked == 1} on.click={on.pick(picked - 1)}>
      <Icon name={icons.chevron_left}/>"Earlier"
    </button>
    <span>"Gamble {picked} of {count}"</span>
    <button class="ghost" disabled={picked == count} on.click={on.pick(picked + 1)}>
      "Later"<Icon name={icons.chevron_right}/>
    </button>
  </div>
}
