@import "stet/look";

@palette { color: #6fd0bd; gray: cool }

:root {
  --font-heading: "Iowan Old Style", "Palatino Linotype", Palatino, Georgia, serif;
  --radius: 10px;
}

body {
  background: #0d121d;
}

.page {
  display: grid;
  grid-template-rows: auto minmax(0, 1fr);
  gap: 14px;
  max-width: 1600px;
  height: 100dvh;
  margin: 0 auto;
  padding: 14px 20px 20px;
  background: none;
}

main {
  display: grid;
}
