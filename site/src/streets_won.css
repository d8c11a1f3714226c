nav {
  display: block;
  outline: none;
}

p {
  margin: 0;
  font-size: 0.875rem;
}

/* Past a few rows it scrolls, so that the rest of the page stays near. */
ul {
  display: grid;
  grid-template-columns: repeat(auto-fill, minmax(140px, 1fr));
  gap: 6px;
  max-height: min(340px, 60svh);
  margin: 0;
  padding: 0;
  overflow-y: auto;
  list-style: none;
}

li {
  display: flex;
  height: 56px;
  margin: 0;
  border-radius: 10px;
  background: var(--panel);
}

a {
  display: flex;
  flex: 1;
  align-items: center;
  gap: 4px;
  min-width: 0;
  padding: 0 6px;
  border: 1px solid transparent;
  border-radius: 10px;
  outline-offset: -2px;
  color: #c3cddd;
  text-decoration: none;
}

a:hover {
  background: #222d43;
}

a[aria-current] {
  border-color: var(--mint);
  color: var(--foreground);
}

a > :global(svg) {
  flex: 1;
  min-width: 0;
  height: 40px;
}

.best {
  display: grid;
  flex: none;
  justify-items: center;
  font-size: 0.8rem;
  font-weight: 600;
}

.best :global(svg) {
  width: 13px;
  height: 13px;
  color: #ffd98a;
  fill: currentColor;
}

button {
  flex: none;
  width: 34px;
  height: 100%;
  outline-offset: -2px;
  color: var(--muted-foreground);
}
