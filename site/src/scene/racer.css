.pose { transition: transform 300ms }
.waiting { transform: scale(0.78) }

/* The waiting kangaroo stands back, so that both can be seen when they share a post. */
.crowded { transform: translateX(-38px) scale(0.78) }
.dozing { transform: scale(1.05, 0.84) }
.hopping { animation: leap 600ms }
.cheering { animation: cheer 700ms 5 }

/* Whatever sinks below the water's surface is cut off. */
.racer:has(.sinking) { clip-path: polygon(-150px -250px, 150px -250px, 150px 22px, -150px 22px) view-box }
.sinking { transform: translate(-18px, 84px) }
.splash { fill: #8fdbe3; opacity: 0; animation: splash 800ms ease-out }
.snore { fill: var(--side-text); font-size: 22px; font-weight: 700; animation: snore 700ms ease-out }

@keyframes leap {
  from { transform: rotate(10deg); animation-timing-function: ease-out }
  50% { transform: translateY(-130px) rotate(38deg); animation-timing-function: ease-in }
  to { transform: rotate(0deg) }
}

@keyframes cheer {
  from { animation-timing-function: ease-out }
  50% { transform: translateY(-46px) rotate(-8deg); animation-timing-function: ease-in }
}

@keyframes splash {
  from { opacity: 1; transform: scale(0.2) }
  60% { opacity: 1 }
  to { transform: scale(1.2) }
}

@keyframes snore {
  from { opacity: 0; transform: translate(-10px, 14px) }
}
