.strip {
  display: block;
  width: 100%;
  height: 0.6rem;
  border-radius: 3px;
  background: light-dark(#d5d48a, #8d9457);
  fill: light-dark(#2f8791, #1d5663);
}
