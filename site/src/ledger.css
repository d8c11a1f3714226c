.ledger ul {
  display: grid;
  gap: 6px;
  margin: 0;
  padding: 0;
  list-style: none;
}

.ledger p {
  margin: 8px 0 0;
  color: var(--muted-foreground);
  font-size: 0.82rem;
}

.entry {
  display: grid;
  grid-template-columns: auto minmax(0, 1fr) auto;
  align-items: center;
  gap: 0 10px;
  margin: 0;
  padding: 8px 12px 8px 10px;
  border: 1px solid transparent;
  border-radius: 12px;
  background: var(--panel);
}

.entry.possible {
  border-color: rgb(111 208 189 / 0.55);
}

.ledger .reason {
  grid-column: 2 / -1;
  min-height: 2lh;
  margin-top: 4px;
}

.ledger .reason:has(+ .watch) {
  grid-column: 2;
}

.watch {
  align-self: start;
  margin-top: 4px;
}

.count {
  color: var(--muted-foreground);
  font-variant-numeric: tabular-nums;
}

.count b {
  color: var(--foreground);
}

.beads {
  display: flex;
  flex-wrap: wrap;
  align-items: center;
  gap: 3px;
  min-height: 13px;
}

.beads i {
  width: 7px;
  height: 7px;
  border-radius: 50%;
  background: var(--cloth);
}

.three {
  display: flex;
  gap: 2px;
  padding: 2px 3px;
  border: 1px solid var(--cloth);
  border-radius: 999px;
  opacity: 0.5;
}

.beads .over {
  width: 9px;
  height: 9px;
}

.verdict {
  justify-self: end;
  color: var(--muted-foreground);
  font-size: 0.82rem;
  font-weight: 600;
  white-space: nowrap;
}

.possible .verdict {
  color: var(--mint);
}

/* The two lines are no taller than the tally beside them, so nothing moves when the second goes. */
.outcome {
  display: grid;
  justify-items: end;
  line-height: 1.2;
}

.looking {
  color: var(--muted-foreground);
  font-size: 0.75rem;
  font-style: italic;
  white-space: nowrap;
}
