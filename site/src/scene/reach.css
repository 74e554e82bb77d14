.reach { animation: appear 300ms }
.wet { --face: #1d5f68; --pip: #d6f4f7; --edge: #8fdbe3 }
.missed { opacity: 0.25 }

.arc {
  fill: none;
  stroke: var(--good);
  stroke-width: 4;
  stroke-linecap: round;
  stroke-dasharray: 0.1 9;
}

.wet .arc { stroke: var(--bad); opacity: 0.55 }

@keyframes appear {
  from { opacity: 0 }
}
