// The look back at a finished race.
import ../game
import ../rules/review
import ./gamble_chart { GambleChart }
import ./moment { CloseUp }

pub view Afterward() {
  live gambles = review.gambles(game.chances, game.story.steps)
  var picked: Int? = none

  // Until someone picks a gamble, the most instructive one is the worst.
  live shown = if @picked is some(number) {
    @gambles.get(number - 1)
  } else {
    @gambles.max_by(gamble => gamble.cost())
  }

  <section id="afterward" class="panel" tabindex="-1">
    <hgroup>
      <h2>"Which gambles were worth it?"</h2>
      <p>
        "Each bar is one choice to hop on or rest, judged by the odds before the dice fell. "
        "Its length is the difference in the chance of winning, in percentage points."
      </p>
    </hgroup>
    if @shown is some(shown) {
      <GambleChart gambles={@gambles} picked={shown.number} on.pick={@picked = value}/>
      <CloseUp gamble={shown}/>
    }
  </section>
}
