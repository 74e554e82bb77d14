// How the chance of winning went back and forth. Red's share is below the line, and blue's above
// it.
import ../game
import ../rules/chance { Chance, certain }
import ../words

// `swings` has red's chance before each step, and `marked` is the step to point out.
pub view SwingChart(swings: [Chance], marked: Int) {
  live last = swings.size - 1
  live line =
    List.filled_by(swings.size, step => "{step},{words.points(certain - swings[step])}").join(" ")

  <figure>
    <figcaption>"{game.name_of(:red)}'s chance of winning, move by move"</figcaption>
    <div class="scale"><span>"100%"</span><span>"50%"</span><span>"0%"</span></div>
    <svg
      class="swings"
      viewBox="0 0 {@last} 100"
      preserveAspectRatio="none"
      role="img"
      aria-label={describe(swings)}
    >
      <rect class="share side-blue" width={@last} height="100"/>
      <polygon class="share side-red" points="0,100 {@line} {@last},100"/>
      <path class="even" d="M 0 50 H {@last}"/>
      <path class="marked" d="M {marked} 0 V 100"/>
      <polyline points={@line}/>
    </svg>
    <small>"The dashed line is the gamble that's picked above."</small>
  </figure>
}

fn describe(swings: [Chance]) -> Text {
  (lowest, highest) = (swings.min() else 0, swings.max() else 0)
  "The chance was {words.percent(lowest)} at its lowest and {words.percent(highest)} at its highest."
}
