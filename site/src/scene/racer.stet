// A kangaroo in its place on the fence, acting out its move.
import ../motion { Motion }
import ../rules/race { Race, Side }
import ./layout { x_of }
import ./roo { Roo }

// While a hop is being acted out, the kangaroo is shown at the post that it's bound for.
pub fn shown_post(race: Race, motion: Motion) -> Int {
  if motion.kept_slot() is some(slot) and race.landing(slot) is some(post) { return post }
  race.standing.mover.post
}

fn pose(race: Race, side: Side, motion: Motion) -> Literal {
  if side != race.turn {
    return if race.standing.waiting_at == shown_post(race, motion) { "crowded" } else { "waiting" }
  }

  match motion {
    :hopping(_) => "hopping"
    :sinking(_) => "sinking"
    :dozing => "dozing"
    :still | :rolling => if race.winner() == side { "cheering" } else { "ready" }
  }
}

pub view Racer(race: Race, side: Side, motion: Motion) {
  live kangaroo = race.kangaroo(side)
  live own_motion = if side == race.turn { motion } else { Motion.still }
  live is_coiled = race.winner() is none and @own_motion is :still | :rolling
  live post = if side == race.turn { shown_post(race, motion) } else { @kangaroo.post }

  <g class="racer sliding side-{side.name}" style.translate="{x_of(@post)}px {layout.ground - 2}px">
    <g class="pose {pose(race, side, motion)}">
      <Roo spring={if @is_coiled { @kangaroo.spring } else { none }}/>
    </g>
    if @own_motion is :sinking(_) { <Splash/> }
    if @own_motion is :dozing { <text class="snore" x="44" y="-92">"z z Z"</text> }
  </g>
}

view Splash() {
  <g class="splash">
    for drop in 0..7 {
      <path
        d="M 0 -14 q -9 -30 0 -34 q 9 4 0 34"
        transform="translate(0 22) rotate({drop * 20 - 60}) scale({1.3 + F64(drop % 2) * 0.5})"
      />
    }
  </g>
}
