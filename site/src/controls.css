.controls {
  display: grid;
  grid-template-columns: minmax(0, 1fr) auto minmax(0, 1fr);
  align-items: center;
  gap: 0.75rem 1.5rem;
  padding: 1.1rem 1.5rem;
}

.commentary p { color: var(--muted-foreground); font-size: 0.95rem }
.commentary h2 { margin-top: 0.2rem; color: var(--side-text); font-size: 1.35rem; font-weight: 700; overflow-wrap: anywhere }

.tray {
  --edge: #33211a55;
  display: grid;
  grid-template-columns: minmax(0, 5.5rem) 1rem repeat(3, minmax(0, 6rem));
  justify-content: center;
  align-items: start;
  min-height: 7.5rem;
  outline: none;
}

.tray > div, .die { display: grid; justify-items: center; gap: 0; padding: 0; text-align: center }
.tray svg { width: min(4.5rem, 86%); height: auto; margin-bottom: 0.3rem }
.tray strong { font-size: 0.95rem; white-space: nowrap }
.tray small { color: var(--muted-foreground); font-size: 0.78rem; white-space: nowrap }
.spring { --face: var(--side); --pip: var(--panel); color: var(--side-text) }
.plus { padding-top: 1rem; color: var(--muted-foreground); font-size: 1.6rem; text-align: center }

.die { background: none; opacity: 1; transition: opacity 200ms }
.die svg { filter: drop-shadow(0 3px 0 #33211a44); transition: translate 120ms }
.die:enabled:hover svg { translate: 0 -4px }
.wet { --face: var(--water); --pip: white }
.wet strong { color: var(--bad) }
.passed-over { opacity: 0.2 }
.rolling svg { --face: initial; --pip: initial; animation: tumble 400ms ease-out }
.rolling :is(strong, small) { visibility: hidden }

@keyframes tumble {
  from { transform: translateY(-2rem) rotate(-300deg) scale(0.4) }
  70% { transform: translateY(0.2rem) rotate(12deg) }
}

.choices { display: grid; grid-template-columns: 1fr 1fr; gap: 0.6rem }

.choices button {
  display: grid;
  place-content: center;
  gap: 0;
  height: auto;
  min-height: 5.25rem;
  padding: 0.5rem;
  border: 2px solid var(--side);
  border-radius: 14px;
  background: var(--panel);
  color: var(--side-text);
}

.choices button:first-child { background: var(--side); color: var(--panel) }
.choices button:enabled:hover { filter: brightness(0.95) }
.choices button:disabled { opacity: 0.4 }
.choices strong { font-size: 1.3rem }
.choices small { color: inherit; font-size: 0.85rem }

.afterward { display: flex; grid-column: -2; justify-content: end; gap: 0.6rem }

@media (max-width: 1000px) {
  .afterward { justify-content: center }
  .controls { grid-template-columns: minmax(0, 30rem); justify-content: center; padding: 0.75rem }
  .commentary { display: grid; align-content: center; min-height: 4.75rem; text-align: center }
  .commentary h2 { font-size: 1.1rem }
}

/* The captions take two lines here. Room is kept for them, so that a roll doesn't move the buttons. */
@media (max-width: 420px) {
  .tray { min-height: 8.5rem }
  .tray small { padding-inline: 0.25rem; white-space: normal }
}
