// The outback behind the fence. Further layers slide by more slowly.
import ./layout

pub view Backdrop(scrolled: Int) {
  for star in 1..40 {
    <circle
      class="star"
      cx={star * star * 37 % 1200}
      cy={star * 53 % 170}
      r={F64(star % 3) * 0.4 + 0.6}
    />
  }
  <circle class="glow" cx="560" cy="120" r="62"/>
  <circle class="sun" cx="560" cy="120" r="40"/>
  <g class="sliding" style.translate="{-scrolled / 16}px">
    for i in 0..5 { <Cloud x={40 + i * 330} y={56 + i * 37 % 60}/> }
  </g>
  <g class="sliding" style.translate="{-scrolled / 8}px">
    for i in 0..2 { <Ranges x={i * 1000}/> }
  </g>
  <rect class="plain" y="240" width={layout.width} height="160"/>
  <g class="sliding" style.translate="{-scrolled / 3}px">
    for i in 0..8 {
      <GumTree x={60 + i * 370 + i * i * 53 % 140} size={0.8 + F64(i * 7 % 5) * 0.1}/>
    }
    for i in 0..2 { <Windmill x={1020 + i * 1130}/> }
  </g>
}

view Cloud(x: Int, y: Int) {
  <path
    class="cloud"
    d="M {x} {y} a 14 14 0 0 1 18 -13 a 22 22 0 0 1 41 -5 a 17 17 0 0 1 26 8 q 24 0 28 10 z"
  />
}

view Ranges(x: Int) {
  <g transform="translate({x} 0)">
    <path
      class="far-range"
      d="M 0 242 V 214 q 90 -30 190 -8 t 210 -6 t 230 10 t 200 -12 t 171 16 V 242 z"
    />
    <path class="mesa" d="M 250 242 l 44 -24 l 12 -40 l 22 -7 h 96 l 18 9 l 10 36 l 56 26 z"/>
    <path
      class="mesa"
      d="M 690 242 l 34 -20 l 8 -28 h 44 l 9 22 l 20 2 l 6 -14 h 22 l 8 22 l 36 16 z"
    />
  </g>
}

view GumTree(x: Int, size: F64) {
  <g transform="translate({x} 250) scale({size})">
    <path class="trunk" d="M 0 0 q 3 -26 -2 -44 l -18 -28 M -1 -38 l 22 -30 M -2 -44 l 4 -44"/>
    <ellipse class="leaves" cx="-26" cy="-76" rx="24" ry="12"/>
    <ellipse class="leaves" cx="27" cy="-72" rx="22" ry="11"/>
    <ellipse class="leaves" cx="2" cy="-93" rx="27" ry="13"/>
  </g>
}

view Windmill(x: Int) {
  <g class="windmill" transform="translate({x} 140)">
    <path fill="none" d="M -16 110 L 0 0 L 16 110 M -12 84 L 8 56 H -8 L 12 84 z M 0 0 h 34"/>
    <path d="M 30 0 l 16 -8 v 16 z"/>
    for blade in 0..12 {
      <path d="M 0 -5 l -2 -18 h 5 z" transform="rotate({blade * 30})"/>
    }
  </g>
}
