@import "stet/look";

@palette { color: #6fd0bd; gray: cool }

:root {
  --font-heading: "Iowan Old Style", "Palatino Linotype", Palatino, Georgia, serif;
  --radius: 10px;
  --panel: #171f2f;
  --mint: #7fdcc8;
  --gold: #ffd98a;
  --soft-text: #c3cddd;
}

/* These are the painter's colors too, in paint/umbrella.stet. */
.is-red { --cloth: #ee4b4f }
.is-yellow { --cloth: #fcc733 }
.is-blue { --cloth: #3d8ef5 }

body {
  background: #0d121d;
}

.page {
  display: grid;
  grid-template-rows: auto minmax(0, 1fr);
  gap: 14px;
  max-width: 1600px;
  height: 100dvh;
  margin: 0 auto;
  padding: 14px 20px 20px;
  background: none;
}

button:not(.plain, .primary, .ghost, .link) {
  background: #232e44;
}

button:not(.plain, .primary, .ghost, .link):enabled:hover {
  background: #2f3d59;
}

h1,
h2 {
  font-family: var(--font-heading);
  font-weight: 600;
  letter-spacing: 0;
}

h3 {
  margin: 0 0 8px;
  color: var(--muted-foreground);
  font-size: 0.75rem;
  font-weight: 650;
  letter-spacing: 0.07em;
  text-transform: uppercase;
}

/* Each screen has the avenue, a toolbar under it, and a column of notes beside both. */
.screen {
  --notes-width: 340px;
  display: grid;
  grid-template:
    "avenue notes" minmax(0, 1fr)
    "toolbar notes" auto
    / minmax(0, 1fr) var(--notes-width);
  gap: 14px 24px;
}

.screen > aside {
  grid-area: notes;
  display: flex;
  flex-direction: column;
  gap: 18px;
  overflow-y: auto;
}

.toolbar {
  grid-area: toolbar;
  display: flex;
  flex-wrap: wrap;
  align-items: center;
  justify-content: space-between;
  gap: 12px 20px;
}

.briefing h2 {
  margin: 0 0 6px;
  font-size: 1.7rem;
}

.briefing .link {
  margin-top: 6px;
}

.briefing p {
  margin: 0;
  color: var(--soft-text);
}

/* In a wide but short window, messages get a place above the notes. */
@media (width > 860px) and (height < 760px) {
  .screen {
    grid-template:
      "avenue message" auto
      "avenue notes" minmax(0, 1fr)
      "toolbar notes" auto
      / minmax(0, 1fr) var(--notes-width);
    row-gap: 0;
  }

  .toolbar {
    margin-top: 14px;
  }
}

/* On a narrow screen it's all one column that scrolls, and messages go under the avenue. */
@media (width <= 860px) {
  .page {
    gap: 10px;
    height: auto;
    padding: 10px 12px 24px;
  }

  .screen {
    grid-template: "avenue" "toolbar" "message" "notes" / minmax(0, 1fr);
    gap: 0;
  }

  .screen > aside {
    margin-top: 18px;
    overflow: visible;
  }

  .toolbar {
    gap: 10px;
    margin-top: 12px;
  }
}

/* A link with a picture of its street, and beside that a mark of how well it has been won. */
.tiles {
  display: grid;
  gap: 6px;
  margin: 0;
  padding: 0;
  list-style: none;
}

.tiles > li {
  margin: 0;
}

.tile {
  display: flex;
  align-items: center;
  border: 1px solid transparent;
  border-radius: 10px;
  outline-offset: -2px;
  color: var(--soft-text);
  text-decoration: none;
}

.tile:hover {
  background: #222d43;
}

.tile[aria-current] {
  border-color: var(--mint);
  color: var(--foreground);
}

.tile > svg {
  flex: 1;
  min-width: 0;
  height: 40px;
}

.tile .mark {
  display: grid;
  flex: none;
  justify-items: center;
}

.tile .mark svg {
  width: 13px;
  height: 13px;
  color: var(--mint);
}

.tile.at-par .mark svg {
  color: var(--gold);
  fill: currentColor;
}
