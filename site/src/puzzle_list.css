nav {
  display: block;
  margin-top: auto;
}

ul {
  display: grid;
  grid-template-columns: repeat(4, minmax(0, 1fr));
  gap: 6px;
  margin: 0;
  padding: 0;
  list-style: none;
}

li {
  margin: 0;
}

a {
  display: flex;
  align-items: center;
  gap: 2px;
  height: 56px;
  padding: 0 6px 0 4px;
  border: 1px solid transparent;
  border-radius: 10px;
  outline-offset: -2px;
  background: var(--panel);
  color: #c3cddd;
  font-weight: 600;
  text-decoration: none;
}

a:hover {
  background: #222d43;
}

.number {
  display: grid;
  justify-items: center;
  flex: none;
  width: 22px;
}

a > :global(svg) {
  flex: 1;
  min-width: 0;
  height: 40px;
  opacity: 0.7;
}

a:is(:hover, [aria-current]) > :global(svg) {
  opacity: 1;
}

.number :global(svg) {
  width: 13px;
  height: 13px;
  color: var(--mint);
}

.at-par .number :global(svg) {
  color: #ffd98a;
  fill: currentColor;
}

a[aria-current] {
  border-color: var(--mint);
  color: var(--foreground);
}

/* A short window has room for the numbers alone. */
@media (min-width: 861px) and (max-height: 730px) {
  ul {
    grid-template-columns: repeat(6, minmax(0, 1fr));
  }

  a {
    justify-content: center;
    height: 40px;
  }

  a > :global(svg) {
    display: none;
  }
}
