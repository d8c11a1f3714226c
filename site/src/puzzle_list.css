nav {
  display: block;
  margin-top: auto;
}

ol {
  display: grid;
  grid-template-columns: repeat(6, 1fr);
  gap: 6px;
  margin: 0;
  padding: 0;
  list-style: none;
}

li {
  margin: 0;
}

a {
  display: flex;
  align-items: center;
  justify-content: center;
  gap: 3px;
  height: 40px;
  border: 1px solid transparent;
  border-radius: 10px;
  outline-offset: -2px;
  background: var(--panel);
  color: #c3cddd;
  font-weight: 600;
  text-decoration: none;
}

a:hover {
  background: #222d43;
}

a :global(svg) {
  width: 13px;
  height: 13px;
  color: var(--mint);
}

a.at-par :global(svg) {
  color: #ffd98a;
  fill: currentColor;
}

a[aria-current] {
  border-color: var(--mint);
  color: var(--foreground);
}
