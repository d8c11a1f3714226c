/* Whatever holds a sign can light it, by setting --sign-color and --sign-text. */
.sign {
  display: grid;
  place-items: center;
  flex: none;
  width: calc(var(--cell) * 0.56);
  height: calc(var(--cell) * 0.56);
  margin: calc(var(--cell) * 0.22);
  border-radius: 50%;
  background: var(--sign-color, #12272b);
  box-shadow: 0 0 0 1.5px rgb(190 235 225 / 0.45), 0 2px 6px rgb(0 0 0 / 0.4);
  color: var(--sign-text, #e6f6f2);
  font: 700 calc(var(--cell) * 0.3) / 1 var(--font-sans);
  transition: background 0.15s, color 0.15s;
}

.sign :global(svg) {
  width: 58%;
  height: 58%;
}
