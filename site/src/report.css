.report {
  --verdict-gap: 22px;
  display: grid;
  grid-template-columns: minmax(0, 1fr) 400px;
  gap: 14px;
  align-items: start;
}

header {
  display: flex;
  flex-wrap: wrap;
  grid-column: 1 / -1;
  gap: 10px;
  align-items: center;
  justify-content: space-between;
}

h2 { font-size: 2.2rem; line-height: 1.1; outline: none }
h2 span { display: inline-block }
hgroup p { color: var(--faint) }

.sheet { --row-background: var(--panel); align-self: stretch }
.sheet h3 { font-size: 1.25rem }
.sheet p { margin-bottom: 8px; color: var(--faint) }
.sheet :global(:is(th, td)) { padding-inline: 0 }
.sheet :global(tr:not(:hover, :has([aria-current]))) { --row-background: var(--panel) }
.sheet :global(thead th) { background: var(--panel) }
.fell { display: block; padding-left: 6px; line-height: 1.1; white-space: normal }

/* The verdict starts at its cell's left, just where the figure before it ends, so it needs a gap. */
.sheet :global(:is(td.verdict, th:has(.verdict))) { padding-left: var(--verdict-gap) }

.piecework { grid-template-columns: minmax(0, 1fr) 480px }
.piecework :global(.findings) { max-height: max(280px, 100dvh - 240px) }

@media (width < 1000px) {
  .report { grid-template-columns: minmax(0, 1fr) }
  h2 { font-size: 1.7rem }
}

/* Seven columns fit a phone in smaller type, and with an arrow only on a column that's sorted. */
@media (width < 500px) {
  .piecework { --verdict-gap: 12px }
  .piecework .sheet :global(:is(th, td, th button, .badge)) { font-size: min(0.8rem, 3.3vw) }
  .piecework .sheet :global(th + th:not(:has(.verdict))) { padding-left: 1.2vw }
  .piecework .sheet :global(th:not([aria-sort$="ending"]) svg) { display: none }
}

/* On the narrowest phones, five columns need some of that too, and seven need more. */
@media (width < 360px) {
  .report { --verdict-gap: 16px }
  .piecework { --verdict-gap: 9px }
  .sheet :global(th:not([aria-sort$="ending"]) svg) { display: none }
}
