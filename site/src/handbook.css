.handbook { width: 36rem }
h2 { font-size: 1.7rem }
ol { display: grid; gap: 8px; margin-block: 12px; padding-left: 1.4rem }
b { color: var(--brass) }
p + p { margin-top: 8px }
details { margin-block: 12px }
footer { display: flex; gap: 8px; justify-content: end }

/* The help is taller than a small phone, and would open scrolled down to these buttons. */
.pinned { position: sticky; bottom: 0; padding-top: 8px; background: inherit }
.pinned::after { content: ""; position: absolute; z-index: -1; inset: 100% 0 auto; height: 24px; background: inherit }
