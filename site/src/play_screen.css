.lane {
  display: flex;
  justify-content: space-between;
  width: 100%;
  height: 100%;
  min-height: 0;
  padding: 0;
  border-radius: calc(var(--cell) / 2);
  background: none;
  opacity: 1;
  touch-action: manipulation;
  -webkit-tap-highlight-color: transparent;
}

.lane:not([aria-disabled="true"]) {
  cursor: pointer;
}

.lane.aimed:not([aria-disabled="true"]) {
  --sign-color: #d9f7ef;
  --sign-text: #12272b;
}

.lane.hinted,
.toolbar .hinted {
  --sign-color: var(--gold);
  --sign-text: #12272b;
}

/* It stays lit under the pointer, which rests there from one Undo to the next. */
.toolbar button.hinted,
.toolbar button.hinted:enabled:hover {
  background: var(--sign-color);
  color: var(--sign-text);
}

/* In a large window, a hint lies on the sidewalk below the lanes. */
.hint-place {
  position: relative;
  z-index: 1;
  grid-area: avenue;
  place-self: end center;
  pointer-events: none;
}

.hint {
  margin: 14px;
  padding: 9px 18px;
  border: 1px solid rgb(255 220 160 / 0.35);
  border-radius: 16px;
  background: rgb(13 18 29 / 0.93);
  color: #ffe6b3;
  text-align: center;
}

.briefing .par {
  margin-top: 6px;
  color: #ffe6b3;
}

.score {
  display: flex;
  gap: 26px;
  margin: 0;
}

.score div {
  display: flex;
  align-items: baseline;
  gap: 8px;
}

.score dt {
  color: var(--muted-foreground);
}

.score dd {
  margin: 0;
  font-size: 1.6rem;
  font-weight: 650;
  font-variant-numeric: tabular-nums;
  line-height: 1;
}

/* The score gives way to the buttons, so that Undo stays put however many digits it has. */
@media (width > 560px) {
  .toolbar {
    flex-wrap: nowrap;
  }

  .toolbar .row {
    flex: none;
    align-self: end;
  }

  .score {
    flex-wrap: wrap;
    row-gap: 4px;
  }
}

/* In a wide but short window, the sidewalk is too narrow, so a hint goes above the notes. */
@media (width > 860px) and (height < 760px) {
  .hint-place {
    grid-area: message;
    place-self: stretch;
  }

  .hint {
    margin: 0 0 14px;
  }
}

/* On a narrow screen, a hint goes below the buttons. */
@media (width <= 860px) {
  .toolbar .row {
    align-self: start;
  }

  .hint-place {
    --hint-lines: 2;
    grid-area: message;
    place-self: stretch;
  }

  .hint {
    margin: 12px 0 0;
  }

  /* Asking scrolls this into view. It's as tall as the longest hint, and brings the buttons too. */
  #hint-room {
    position: absolute;
    width: 100%;
    height: calc(var(--hint-lines) * 1lh + 40px);
    scroll-margin-top: 60px;
  }
}

@media (width <= 560px) {
  .toolbar > * {
    width: 100%;
    justify-content: center;
  }

  .toolbar button {
    flex: 1;
  }

  .hint-place {
    --hint-lines: 3;
  }
}

@media (width <= 400px) {
  .hint-place {
    --hint-lines: 4;
  }
}
