.figure { --shade: color-mix(in srgb, var(--side) 78%, black) }
.fur { fill: var(--side) }
.shade { fill: var(--shade) }
.pale { fill: #fdebd0 }
.feature { fill: #24160f }
.scarf { fill: #ffd23f }

.limb, .far-limb {
  fill: none;
  stroke: var(--shade);
  stroke-width: 6.5;
  stroke-linecap: round;
  stroke-linejoin: round;
}

.far-limb { stroke: color-mix(in srgb, var(--side) 60%, black) }
.arm { stroke-width: 4.5 }
.coil { fill: none; stroke: light-dark(#39414b, #dfe5ec); stroke-width: 2.4 }
