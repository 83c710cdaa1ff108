.handbook { width: 36rem }
h2 { font-size: 1.7rem }
ol { display: grid; gap: 8px; margin-block: 12px; padding-left: 1.4rem }
b { color: var(--brass) }
details { margin-block: 12px }
footer { display: flex; gap: 8px; justify-content: end }
