.lane {
  display: flex;
}

.spot,
.turn {
  flex: none;
  width: var(--cell);
  height: var(--cell);
  min-height: 0;
  padding: 0;
  border-radius: 50%;
  background: none;
  cursor: pointer;
  touch-action: manipulation;
}

.spot {
  border: 1.5px dashed rgb(215 228 250 / 0.25);
  scale: 0.94;
}

@media (hover: hover) {
  .spot:hover {
    border: 2px solid var(--mint);
  }

  .turn:hover {
    --sign-color: #d9f7ef;
    --sign-text: #12272b;
  }
}

.brushes {
  --swatch-size: 20px;
  display: flex;
  gap: 6px;
}

.brushes [aria-pressed="true"] {
  box-shadow: inset 0 0 0 2px var(--mint);
}

.sizes {
  display: grid;
  grid-template-columns: 1fr 1fr;
  gap: 6px;
}

.stepper {
  display: flex;
  align-items: center;
  justify-content: space-between;
  padding: 3px;
  border-radius: 12px;
  background: var(--panel);
  font-weight: 600;
}

/* Past two rows it scrolls, so that the buttons under it stay near. */
.set-aside {
  display: grid;
  grid-template-columns: repeat(4, minmax(0, 1fr));
  gap: 6px;
  max-height: 130px;
  overflow-y: auto;
}

.set-aside button {
  height: 50px;
  padding: 5px;
  outline-offset: -2px;
}

.set-aside :global(svg) {
  width: 100%;
  height: 40px;
}

.actions {
  display: flex;
  flex-wrap: wrap;
  gap: 8px;
  margin-top: auto;
}

.actions p {
  width: 100%;
  margin: 0;
}

.actions button {
  flex: 1;
}

@media (width <= 560px) {
  .toolbar > * {
    width: 100%;
  }

  .toolbar button {
    flex: 1;
    padding-inline: 6px;
  }
}
