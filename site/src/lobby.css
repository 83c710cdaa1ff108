.lobby { display: flex; flex-direction: column; gap: 14px; padding: 18px; overflow-y: auto }
h2 { font-size: 1.75rem; line-height: 1.1 }
p { color: #cfc8b8; line-height: 1.5 }
ul { display: grid; gap: 8px; margin: 0; padding: 0; list-style: none }
li { margin: 0 }
small { margin-top: auto; color: var(--faint) }

.shift {
  display: grid;
  grid-template-columns: 1fr auto;
  gap: 2px 8px;
  align-items: baseline;
  width: 100%;
  padding: 10px 12px;
  border: 1px solid var(--edge);
  border-radius: 8px;
  background: #1f2429;
  text-align: start;
}

.shift b { font: bold 1.15rem var(--font-heading) }
.shift span { color: var(--faint); font-size: 0.8rem }
.about { grid-column: 1 / -1 }
.shift:hover { border-color: var(--brass) }
.suggested { background: var(--brass); color: var(--ink-on-brass) }
.suggested span { color: #43330f }
.shift .perfect { color: var(--truth); font-weight: bold }
