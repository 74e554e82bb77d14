// One gamble, as it looked when the choice was made.
import ../game
import ../rules/chance { Chance, one_percent }
import ../rules/review { Gamble, Verdict }
import ../scene/scene { Scene }
import ../words

pub view CloseUp(gamble: Gamble) {
  <div class="moment side-{gamble.race.turn.name}">
    <div class="picture"><Scene race={gamble.race} motion={:still}/></div>
    <div class="account" aria-live="polite">
      <h3>
        "{game.name_of(gamble.race.turn)} at post {gamble.race.standing.mover.post} "
        <VerdictBadge verdict={gamble.verdict()}/>
      </h3>
      <p>{describe(gamble)}</p>
      <Option
        label="Hopping on"
        chance={gamble.outlook.if_hopping}
        is_taken={gamble.outcome != :rested}
      />
      <Option
        label="Resting"
        chance={gamble.outlook.if_resting}
        is_taken={gamble.outcome == :rested}
      />
    </div>
  </div>
}

pub view VerdictBadge(verdict: Verdict) {
  <span class="badge" class.success={verdict.is_sound} class.danger={not verdict.is_sound}>
    {verdict.label}
  </span>
}

view Option(label: Str, chance: Chance, is_taken: Bool) {
  <div class="option" class.taken={is_taken}>
    <span>
      {label} if is_taken { " (chosen)" }
    </span>
    <b>"wins {words.percent(chance)}"</b>
    <span class="gauge"><span style.width="{F64(chance) / F64(one_percent)}%"></span></span>
  </div>
}

fn describe(gamble: Gamble) -> Text {
  race = gamble.race
  mover = race.standing.mover
  ending = match gamble.outcome {
    :landed => "hopped on and landed safely"
    :fell => "hopped on and fell in"
    :rested => "rested"
  }

  "With a spring of {mover.spring else 0}, {words.posts(mover.stake())} at stake and a ditch risk of "
    + "{words.risk(mover.doomed_rolls(race.fence))}, {game.name_of(race.turn)} {ending}. "
    + "{game.name_of(race.turn.other())} was at post {race.standing.waiting_at}."
}
