header { display: flex; flex-wrap: wrap; align-items: center; justify-content: space-between; gap: 0.25rem 1.25rem }
h1 { flex: 1; font-size: clamp(1.5rem, 4vw, 1.9rem); font-weight: 700 }
button { border: 1px solid var(--line); background: var(--panel) }
button:hover { border-color: var(--primary) }

@media (max-width: 700px) {
  header { column-gap: 0.5rem }
  h1 { flex-basis: 100%; text-align: center }
}
