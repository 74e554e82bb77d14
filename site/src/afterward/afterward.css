.reckoning { display: grid; grid-template-columns: minmax(0, 2.4fr) 1fr 1fr; gap: 1rem }

@media (max-width: 1000px) {
  .reckoning { grid-template-columns: minmax(0, 1fr) }
}
