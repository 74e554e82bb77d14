// The look back at a finished race.
import ../game
import ../logbook
import ../rules/review
import ./gamble_chart { GambleChart }
import ./gamble_table { GambleTable }
import ./moment { CloseUp }
import ./scorecard { Scorecard }
import ./swing_chart { SwingChart }

pub view Afterward() {
  live gambles = review.gambles(game.odds, logbook.history)
  live swings = review.swings(game.odds, logbook.history.steps, :red)
  var picked: Int? = none

  // Until someone picks a gamble, the most instructive one is the worst.
  live shown = if @picked is some(number) {
    @gambles.get(number - 1)
  } else {
    @gambles.max_by(gamble => gamble.cost())
  }

  // No fence can be run in one hop, so a finished race always has a gamble.
  current = @shown else panic("the picked gamble is one of this race's")

  <section id="afterward" class="panel" tabindex="-1">
    <hgroup>
      <h2>"Which gambles were worth it?"</h2>
      <p>
        "Each bar is one choice to hop on or rest, judged by the odds before the dice fell. "
        "Its length is the difference in the chance of winning, in percentage points."
      </p>
    </hgroup>
    <GambleChart gambles={@gambles} picked={current.number} on.pick={@picked = value}/>
    <CloseUp gamble={current}/>
    <details>
      <summary>"Every gamble in figures"</summary>
      <GambleTable gambles={@gambles}/>
    </details>
  </section>
  <section class="panel">
    <hgroup>
      <h2>"Luck or judgment?"</h2>
      <p>
        "The cards add up the points of winning chance that each kangaroo gained or lost on its own "
        "turns. Every chance supposes that both play their best from there on."
      </p>
    </hgroup>
    <div class="reckoning">
      <SwingChart swings={@swings} marked={current.step}/>
      <Scorecard side={:red}/>
      <Scorecard side={:blue}/>
    </div>
  </section>
}
