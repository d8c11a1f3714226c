.avenue {
  grid-area: avenue;
  position: relative;
  container-type: size;
  display: grid;
  place-items: center;
  overflow: hidden;
  border-radius: 16px;
  background: #1b2433;
  user-select: none;
  -webkit-user-select: none;
}

canvas {
  position: absolute;
  inset: 0;
  width: 100%;
  height: 100%;
}

/* The timing matches the painter's sunshine. */
.sunny {
  filter: brightness(1.85) saturate(1.15);
  transition: filter 1.8s ease-in-out 0.9s;
}

/* The board is the lanes and the arcade at each end. The painter measures it to place the street. */
#board {
  --cell: min(100cqw / (var(--length) + 2.1), 100cqh / (var(--lanes) + 2.3), 132px);
  position: relative;
  display: grid;
  grid-auto-rows: var(--cell);
  width: calc(var(--cell) * (var(--length) + 2));
  height: calc(var(--cell) * var(--lanes));
}

/* The height suits the street, since the width is what limits it here. */
@media (width <= 860px) {
  .avenue {
    height: min(100vw / (var(--length) + 2.1) * (var(--lanes) + 2.8), max(70svh, 280px));
    margin-inline: -12px;
    border-radius: 0;
  }
}
