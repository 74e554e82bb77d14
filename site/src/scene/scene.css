.scene { display: block; width: 100%; aspect-ratio: 3 }
.scene :global(.sliding) { transition: translate 600ms ease-in-out }
.lead-in { translate: 200px }

/* The waiting kangaroo stands back, so that both can be seen when they share a post. */
.pose { transition: transform 300ms }
.waiting { transform: translate(-16px, 0) scale(0.78) }

/* A phone shows the left of the picture, which still has room for the longest hop. */
@media (max-width: 700px) {
  .scene { aspect-ratio: 1.65 }
  .lead-in { translate: 80px }
}
