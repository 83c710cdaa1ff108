@import "stet/look";

@palette { color: #e9b95c; gray: warm }

:root {
  --font-heading: "Iowan Old Style", "Palatino Linotype", Palatino, "Liberation Serif", serif;
  --radius: 6px;
  --brass: #f2c879;
  --ink-on-brass: #1d1508;
  --truth: #6fd3c7;
  --alarm: #ff8a72;
  --faint: #a39c8d;
  --edge: #30353a;
  --panel: #181c20;
}

html, body { background: #0d1013 }

main {
  display: flex;
  flex-direction: column;
  gap: 10px;
  max-width: 1640px;
  min-height: 100dvh;
  margin-inline: auto;
  padding: 10px 16px 16px;
  background: none;
  font-variant-numeric: tabular-nums;
}

h1, h2, h3, p { margin: 0 }
h1, h2, h3 { font-family: var(--font-heading); letter-spacing: 0 }
button { touch-action: manipulation }

.masthead { display: flex; align-items: center; gap: 8px 16px; min-height: 40px }
.masthead h1 { margin-right: auto; color: var(--brass); font-size: 1.6rem; white-space: nowrap }
[role="timer"] { font-size: 1.5rem; font-weight: bold }
[role="timer"].late { color: var(--alarm) }
.hurry[aria-pressed="true"] { border-color: transparent; background: var(--brass); color: var(--ink-on-brass); forced-color-adjust: none }

.workshop {
  display: grid;
  grid-template-columns: minmax(0, 1fr) 330px;
  grid-template-rows: minmax(0, 1fr);
  gap: 14px;
  height: clamp(540px, 100dvh - 76px, 1040px);
}

.stage { display: flex; flex-direction: column; gap: 10px }
.panel { padding: 14px; border-radius: 10px; background: var(--panel); box-shadow: 0 0 0 1px var(--edge) }

/* A high-contrast theme can't recolor a picture, so each keeps the dark panel that it's drawn for. */
canvas { background: var(--panel); forced-color-adjust: none }

/* Here a notice needs the room of the shift's title too. */
@media (860px <= width < 960px) {
  .masthead:has(.notice) > .wide-only { display: none }
}

@media (width < 860px) or (height < 540px) {
  main { gap: 6px; padding: 4px 8px 12px }
  .masthead { gap: 6px }
  .workshop { display: flex; flex-direction: column; gap: 8px; height: auto }
  .panel { padding: 8px 10px }
}

/* These two are 760 and 620 pixels, or more in a larger font. */
@media (width < 47.5rem) {
  .masthead.busy h1 { font-size: 1.2rem }
  .masthead button:not(.icon) { padding-inline: clamp(3px, 12.5vw - 37px, 8px); font-size: 0.875rem }
}

@media (width < 38.75rem) {
  .masthead.busy { flex-wrap: wrap; gap: 4px }
  .masthead.busy h1 { display: none }
  [role="timer"] { margin-right: auto }
}

/* A phone that's on its side has the controls beside the floor. */
@media (height < 540px) and (width >= 620px) {
  .workshop { display: grid; height: max(280px, 100dvh - 62px) }
}
