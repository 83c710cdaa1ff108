.report { display: grid; grid-template-columns: minmax(0, 1fr) 400px; gap: 14px; align-items: start }

header {
  display: flex;
  flex-wrap: wrap;
  grid-column: 1 / -1;
  gap: 10px;
  align-items: center;
  justify-content: space-between;
}

h2 { font-size: 2.2rem; line-height: 1.1; outline: none }
hgroup p { color: var(--faint) }

.sheet { --row-background: var(--panel); align-self: stretch }
.sheet h3 { font-size: 1.25rem }
.sheet p { margin-bottom: 8px; color: var(--faint) }
.sheet :global(:is(th, td)) { padding-inline: 0 }
.sheet :global(:is(th, td):last-child) { padding-left: 22px }
.sheet :global(tr:not(:hover, :has([aria-current]))) { --row-background: var(--panel) }
.sheet :global(thead th) { background: var(--panel) }

@media (width < 1000px) {
  .report { grid-template-columns: minmax(0, 1fr) }
  h2 { font-size: 1.7rem }
}
