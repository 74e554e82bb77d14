// The dice and the buttons under the picture.
import ./die_face { DieFace }
import ./game
import ./preferences
import ./rules/chance { Chance }
import ./rules/dice { Die, Slot }
import ./rules/race { Race }
import ./stage
import ./words

live mover = stage.race.standing.mover

live next_control: Str? = if game.can_roll {
  "roll"
} else if game.can_keep {
  "tray"
} else if stage.race.winner() is not none {
  "see-gambles"
} else {
  none
}

pub view Controls() {
  // The focus stays in the masthead if someone has put it there, or their next press would be a
  // hop.
  task lead_focus {
    restart on @next_control

    id = @next_control else return
    if Window.find("header :focus", "id").is_empty() { Window.focus(id) }
  }

  <div class="controls side-{stage.race.turn.name}">
    <Commentary/>
    if stage.race.winner() is none {
      <Tray/>
      <Choices/>
    } else {
      <div class="afterward">
        <button id="see-gambles" class="primary" on.click={show_gambles()}>
          "See the gambles"
        </button>
        <button on.click={game.rematch()}>"Race again"</button>
      </div>
    }
  </div>
}

fn show_gambles() {
  Window.focus("afterward")
  Window.scroll_to("afterward")
}

view Commentary() {
  <div class="commentary" role="status">
    <p>
      if stage.last_step is some(step) {
        {words.what_happened(step, game.name_of(step.before.turn))}
      } else {
        "The first kangaroo to reach post {stage.race.fence.finish()} wins."
      }
    </p>
    <h2>
      name = game.name_of(stage.race.turn)
      if game.is_rivals_turn {
        {words.rivals_turn(stage.race, name)}
      } else {
        {words.what_next(stage.race, name)}
      }
    </h2>
  </div>
}

// The focus comes to the tray and not to a die, so that a second press of Enter can't keep one.
view Tray() {
  <div id="tray" class="tray" role="group" aria-label="Dice" tabindex="-1">
    <div class="spring">
      <BigDie die={@mover.spring}/>
      <strong>
        if @mover.spring is some(spring) { "Spring {spring}" } else { "No spring" }
      </strong>
    </div>
    <span class="plus">"+"</span>
    for slot in 0..3 {
      if stage.race.roll is some(roll) {
        <RolledDie slot={slot} die={roll[slot]}/>
      } else {
        <div>
          <BigDie die={none}/>
          if slot == 1 { <small>"keep one"</small> }
        </div>
      }
    }
  </div>
}

view BigDie(die: Die?) {
  <svg viewBox="-17 -17 34 34" aria-hidden="true"><DieFace die={die}/></svg>
}

view RolledDie(slot: Slot, die: Die) {
  live caption = describe_keeping(stage.race, die)

  <button
    class="plain die"
    class.wet={stage.race.fence.is_ditch(@mover.landing(die))}
    class.rolling={stage.motion == :rolling}
    class.passed-over={stage.motion.kept_slot() is some(kept) and kept != slot}
    aria-label="Keep the {die}: {@caption.0}, {@caption.1}"
    disabled={not game.can_keep}
    on.click={game.choose(:keep(slot))}
  >
    <BigDie die={die}/>
    <strong>{@caption.0}</strong>
    <small>{@caption.1}</small>
  </button>
}

// Where a die leads, and what comes after that.
fn describe_keeping(race: Race, die: Die) -> (Text, Text) {
  landing = race.standing.mover.landing(die)
  landed = race.standing.mover.after_hop(die, race.fence)
  if race.fence.is_ditch(landing) { return ("Ditch", "back to {landed.post}") }
  if landing >= race.fence.finish() { return ("Home!", "wins the race") }
  if preferences.shows_odds {
    return ("Post {landing}", wins(game.odds.if_keeping(race.standing, die)))
  }

  ("Post {landing}", "then {words.risk(landed.doomed_rolls(race.fence))} risk")
}

fn wins(chance: Chance) -> Text { "wins {words.percent(chance)}" }

view Choices() {
  live outlook = if preferences.shows_odds and game.can_rest {
    game.odds.outlook(stage.race.standing)
  } else {
    none
  }

  live doomed = @mover.doomed_rolls(stage.race.fence)

  <div class="choices">
    <button id="roll" disabled={not game.can_roll} on.click={game.choose(:roll)}>
      <strong>
        if @mover.spring is none { "Hop" } else { "Hop on" }
      </strong>
      <small>"{words.risk(@doomed)} ditch risk"</small>
      if @outlook is some(outlook) { <small>{wins(outlook.if_hopping)}</small> }
    </button>
    <button id="rest" disabled={not game.can_rest} on.click={game.choose(:rest)}>
      <strong>"Rest"</strong>
      <small>
        if @mover.spring is none { "after a hop" } else { "save {words.posts(@mover.stake())}" }
      </small>
      if @outlook is some(outlook) { <small>{wins(outlook.if_resting)}</small> }
    </button>
  </div>
}
