// How much of one kangaroo's race was judgment, and how much was luck.
import ../game
import ../logbook
import ../rules/race { Side }
import ../rules/review
import ../words

pub view Scorecard(side: Side) {
  live tally = review.tally(game.odds, logbook.history, side)

  <div class="scorecard side-{side.name}">
    <h3>{game.name_of(side)}</h3>
    <dl>
      <div><dt>"Good calls"</dt><dd>"{@tally.sound_calls} of {@tally.calls}"</dd></div>
      <div><dt>"Hop-or-rest calls"</dt><dd>{words.signed_points(-@tally.lost_by_calls)}</dd></div>
      <div><dt>"Choice of dice"</dt><dd>{words.signed_points(-@tally.lost_by_picks)}</dd></div>
      <div><dt>"Luck of the rolls"</dt><dd>{words.signed_points(@tally.luck)}</dd></div>
    </dl>
  </div>
}
