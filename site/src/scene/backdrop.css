/* It's late afternoon on a light page, and a moonlit night on a dark one. */
.star { fill: light-dark(transparent, #fff9) }
.sun { fill: light-dark(#fffbe6, #f3eed8) }
.glow { fill: light-dark(#fffbe666, #f3eed814) }
.cloud { fill: light-dark(#fffa, #fff1) }
.far-range { fill: light-dark(#e7a983, #573c5e) }
.mesa { fill: light-dark(#d98a66, #472f50) }
.plain { fill: light-dark(#f1c485, #6b4e56) }
.leaves { fill: light-dark(#a3a874, #2c3a48) }

.trunk {
  fill: none;
  stroke: light-dark(#fff3dc, #8b7d90);
  stroke-width: 5;
  stroke-linecap: round;
}

.windmill {
  color: light-dark(#a9806a, #2a2440);
  fill: currentColor;
  stroke: currentColor;
  stroke-width: 1.6;
}
