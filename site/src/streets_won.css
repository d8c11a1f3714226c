nav {
  display: block;
  outline: none;
}

p {
  margin: 0;
  font-size: 0.875rem;
}

/* Past a few rows it scrolls, so that the rest of the page stays near. */
ul {
  grid-template-columns: repeat(auto-fill, minmax(140px, 1fr));
  max-height: min(340px, 60svh);
  overflow-y: auto;
}

li {
  display: flex;
  height: 56px;
  border-radius: 10px;
  background: var(--panel);
}

a {
  flex: 1;
  gap: 4px;
  min-width: 0;
  padding: 0 6px;
}

.best {
  font-size: 0.8rem;
  font-weight: 600;
}

button {
  flex: none;
  width: 34px;
  height: 100%;
  outline-offset: -2px;
  color: var(--muted-foreground);
}
