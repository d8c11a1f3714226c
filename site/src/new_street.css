header {
  display: flex;
  align-items: baseline;
  justify-content: space-between;
}

[role="status"] {
  color: #ffe6b3;
  font-size: 0.85rem;
  line-height: 1;
}

.grades {
  display: grid;
  grid-template-columns: repeat(3, minmax(0, 1fr));
  gap: 6px;
}

button {
  flex-direction: column;
  gap: 0;
  height: auto;
  padding: 6px 4px;
  outline-offset: -2px;
}

.awaited {
  box-shadow: inset 0 0 0 2px var(--gold);
}

small {
  color: var(--soft-text);
  font-weight: 400;
}
