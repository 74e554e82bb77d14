.timber { fill: light-dark(#7a5236, #33231f) }
.banner { fill: #2e6b45 }
.wall { fill: light-dark(#fff3dc, #9a8a90) }
.roof { fill: light-dark(#93a5ab, #46506a) }
.window { fill: light-dark(#8fc9d6, #ffd76a) }

text { fill: #fff6e2; font-size: 21px; font-weight: 700; letter-spacing: 2px; text-anchor: middle; dominant-baseline: central }

.confetti { fill: var(--side); animation: flutter 2.5s ease-out }
.confetti :nth-child(3n) { fill: #ffd23f }
.confetti :nth-child(4n) { fill: #fff6e2 }

@keyframes flutter {
  from { translate: -30px -230px }
}
