.replay {
  display: grid;
  grid-template-columns: 250px 240px 1fr;
  gap: 10px;
  align-items: center;
  margin-top: 4px;
  padding-top: 14px;
  border-top: 1px solid var(--edge);
}

figure { display: flex; gap: 10px; align-items: center; margin: 0 }
canvas { flex: none; width: 112px; height: 112px }
figcaption { display: grid; margin: 0 }
figcaption small { color: var(--faint); font-size: 0.8rem }
figcaption b { font: bold 1.15rem / 1.1 var(--font-heading) }
.seen b { color: var(--brass) }
.truth b { color: var(--truth) }
p { color: #cfc8b8 }
p.fooled { color: var(--alarm) }

@media (width < 1220px) {
  .replay { grid-template-columns: 1fr 1fr }
  canvas { width: 76px; height: 76px }
  p { grid-column: 1 / -1; min-height: 3lh }
}

/* Here there's no room for a caption beside each picture. */
@media (width < 23.5rem) {
  figure { flex-direction: column; gap: 4px; align-self: start; text-align: center }
}
