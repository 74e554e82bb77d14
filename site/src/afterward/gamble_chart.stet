// A bar for each gamble, which goes up if hopping was better and down if resting was.
import browser
import icons { Icon }
import ../game
import ../rules/chance { one_percent }
import ../rules/race { Side }
import ../rules/review { Gamble, Outcome }
import ../words

// Each half of the chart has at least this much room.
const least_extent = 5 * one_percent

pub view GambleChart(gambles: [Gamble], picked: Int, on.pick: Int) {
  live top = max(least_extent, gambles.map(gamble => gamble.edge()).max() else 0)
  live bottom = min(-least_extent, gambles.map(gamble => gamble.edge()).min() else 0)

  fn percent_of_height(edge: Int) -> F64 { F64(edge) * 100.0 / F64(@top - @bottom) }

  <div class="gamble-chart">
    <div class="axis">
      <span>"▲ Hopping was better"</span>
      <span>"▼ Resting was better"</span>
    </div>
    <Scroller picked={picked}>
      for gamble in gambles {
        <button
          class="plain gamble side-{gamble.race.turn.name}"
          class.faulted={not gamble.verdict().is_sound}
          aria-label={describe(gamble)}
          aria-pressed={gamble.number == picked}
          on.click={on.pick(gamble.number)}
        >
          <span class="plot">
            <span class="below-zero" style.top="{percent_of_height(@top)}%"></span>
            <span
              class="bar"
              class.down={gamble.edge() < 0}
              style.top="{percent_of_height(@top - max(gamble.edge(), 0))}%"
              style.height="{percent_of_height(gamble.edge().abs())}%"
            >
              <span class="edge">{words.signed_points(gamble.edge())}</span>
            </span>
          </span>
          <OutcomeIcon outcome={gamble.outcome}/>
          <Mark is_sound={gamble.verdict().is_sound}/>
        </button>
      }
    </Scroller>
    <Legend/>
    <Stepper picked={picked} count={gambles.size} on.pick={on.pick(value)}/>
  </div>
}

// On a phone, the bars of a long race run off the side.
view Scroller(picked: Int, children: view()) {
  var bars: HTMLElement? = none
  var has_earlier = false
  var has_later = false

  fn watch(element: HTMLElement) {
    @bars = element
    ResizeObserver(_ => center_picked()).observe(element)
  }

  task follow_pick {
    restart on picked

    center_picked()
  }

  // Only the bars move. `scroll_into_view` would drag the page away from the finish.
  fn center_picked() {
    row = @bars else return
    bar = row.children[picked - 1]
    row.scroll_left += middle_of(bar) - middle_of(row)
    note_hidden_bars()
  }

  // A browser may stop a fraction of a pixel short of either end.
  fn note_hidden_bars() {
    row = @bars else return
    @has_earlier = row.scroll_left > 1.0
    @has_later = row.scroll_left < F64(row.scroll_width - row.client_width) - 1.0
  }

  <div>
    <div
      class="bars"
      class.has-earlier={@has_earlier}
      class.has-later={@has_later}
      role="group"
      aria-label="Gambles, in order"
      on.mount={watch(element)}
      on.scroll={note_hidden_bars()}
    >
      children()
    </div>
    <div class="more" aria-hidden="true">
      if @has_earlier { <span>"← More gambles"</span> }
      if @has_later { <span class="later">"More gambles →"</span> }
    </div>
  </div>
}

fn middle_of(element: Element) -> F64 {
  box = element.get_bounding_client_rect()
  box.left + box.width / 2.0
}

fn describe(gamble: Gamble) -> Text {
  name = game.name_of(gamble.race.turn)
  "{gamble.number}. {name} at post {gamble.race.standing.mover.post}: {gamble.verdict().label}"
}

view OutcomeIcon(outcome: Outcome) {
  <span class="outcome did-{outcome.name}">
    match outcome {
      :landed => <Icon name={icons.redo}/>
      :fell => <Icon name={icons.droplets}/>
      :rested => <Icon name={icons.flag_triangle_right}/>
    }
  </span>
}

view Mark(is_sound: Bool) {
  <span class="mark" class.wrong={not is_sound}>
    <Icon name={if is_sound { icons.check } else { icons.x }}/>
  </span>
}

view Legend() {
  <ul class="legend">
    for side in Side.all {
      <li class="side-{side.name}"><span class="swatch"></span>{game.name_of(side)}</li>
    }
    for outcome in Outcome.all {
      <li><OutcomeIcon outcome={outcome}/>{words.deed(outcome)}</li>
    }
    <li><Mark is_sound={true}/>"Good call"</li>
    <li><Mark is_sound={false}/>"Poor call"</li>
  </ul>
}

// On a phone, the bars of a long race are too thin to tap.
view Stepper(picked: Int, count: Int, on.pick: Int) {
  <div class="stepper">
    <button class="ghost" disabled={picked == 1} on.click={on.pick(picked - 1)}>
      <Icon name={icons.chevron_left}/>"Earlier"
    </button>
    <span>"Gamble {picked} of {count}"</span>
    <button class="ghost" disabled={picked == count} on.click={on.pick(picked + 1)}>
      "Later"<Icon name={icons.chevron_right}/>
    </button>
  </div>
}
