// A kangaroo, drawn with its feet at the origin and facing right, in the color of its side.
import ../rules/dice { Die }

const coil_height = 6

// It stands on a spring that has one coil for each pip of the die that it last kept.
pub view Roo(spring: Die?) {
  live coils: Int = spring else 0

  for coil in 0..@coils {
    <ellipse class="coil" cx="2" cy={-3 - coil * coil_height} rx="13" ry="4"/>
  }
  <g class="figure" style.translate="0 {-@coils * coil_height}px">
    <path class="far-limb" d="M 8 -22 L -1 -4 H 24"/>
    <path class="fur" d="M -14 -36 C -28 -18 -40 -8 -64 -7 q -5 3 1 6 C -38 1 -20 -6 -4 -16 z"/>
    <path class="shade" d="M 22 -88 C 19 -98 22 -107 26 -111 C 31 -104 31 -95 28 -87 z"/>
    <path
      class="fur"
      d="M -20 -24 C -24 -46 -8 -61 7 -66 q 7 -3 8 -14 L 28 -76 C 28 -66 27 -58 24 -48 C 22 -32 14 -17 0 -14 q -16 2 -20 -10 z"
    />
    <path class="pale" d="M 25 -60 C 23 -38 17 -21 5 -17 C 9 -32 12 -50 25 -60 z"/>
    <path class="limb" d="M 1 -20 L -9 -3 H 16"/>
    <ellipse class="shade" cx="-5" cy="-29" rx="13" ry="17" transform="rotate(-24 -5 -29)"/>
    <path class="limb arm" d="M 16 -56 l 10 11 l 9 -2 l 2 4"/>
    <path class="fur" d="M 16 -86 C 8 -94 7 -104 9 -110 C 17 -106 22 -98 22 -89 z"/>
    <path class="pale" d="M 17 -91 q -5 -6 -5 -13 q 6 5 5 13 z"/>
    <path
      class="fur"
      d="M 13 -82 C 14 -92 24 -94 31 -89 L 43 -81 q 3 7 -5 8 H 23 q -10 -1 -10 -9 z"
    />
    <path class="scarf" d="M 12 -73 q 8 5 17 3 l -1 6 q -10 2 -18 -4 l -14 2 l 4 -5 l -3 -6 z"/>
    <circle class="feature" cx="28" cy="-84" r="2.1"/>
    <circle class="feature" cx="43" cy="-79" r="2.6"/>
  </g>
}
