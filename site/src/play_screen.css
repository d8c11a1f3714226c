.lane {
  display: flex;
  justify-content: space-between;
  width: 100%;
  height: 100%;
  min-height: 0;
  padding: 0;
  border-radius: calc(var(--cell) / 2);
  background: none;
  opacity: 1;
  touch-action: manipulation;
  -webkit-tap-highlight-color: transparent;
}

.lane:not([aria-disabled="true"]) {
  cursor: pointer;
}

.lane.aimed:not([aria-disabled="true"]) {
  --sign-color: #d9f7ef;
  --sign-text: #12272b;
}

.score {
  display: flex;
  gap: 26px;
  margin: 0;
}

.score div {
  display: flex;
  align-items: baseline;
  gap: 8px;
}

.score dt {
  color: var(--muted-foreground);
}

.score dd {
  margin: 0;
  font-size: 1.6rem;
  font-weight: 650;
  font-variant-numeric: tabular-nums;
  line-height: 1;
}
