// What's at the end of the fence.
import ../rules/race { Side }
import ./layout { ground, x_of }

pub view Homestead(post: Int) {
  <g transform="translate({x_of(post)} {ground})">
    <rect class="timber" x="-5" y="-220" width="10" height="220" rx="3"/>
    <rect class="timber" x="155" y="-220" width="10" height="220" rx="3"/>
    <rect class="banner" x="-12" y="-212" width="184" height="38" rx="5"/>
    <text x="80" y="-192">"HOME · {post}"</text>
    <g transform="translate(330 0)">
      <rect class="timber" x="170" y="-172" width="20" height="50"/>
      <rect class="wall" x="20" y="-96" width="220" height="96"/>
      <path class="roof" d="M -16 -88 L 30 -108 L 70 -152 H 190 L 230 -108 L 276 -88 z"/>
      <rect class="banner" x="111" y="-70" width="38" height="70"/>
      for x in [46, 178] {
        <rect class="window" x={x} y="-68" width="36" height="34"/>
      }
      for x in [-4, 94, 161, 259] { <rect class="timber" x={x} y="-88" width="5" height="88"/> }
      <rect class="roof" x="290" y="-72" width="62" height="72" rx="8"/>
    </g>
  </g>
}

pub view Confetti(side: Side) {
  <g class="confetti side-{side.name}">
    for piece in 0..70 {
      <rect
        width="7"
        height="12"
        transform="translate({piece * 17} {piece * piece * 29 % 210}) rotate({piece * 47})"
      />
    }
  </g>
}
