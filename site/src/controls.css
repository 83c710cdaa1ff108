.controls { display: flex; flex-direction: column; gap: 12px; overflow-y: auto }

.close-up { display: grid; flex: 1; gap: 8px; place-items: center; align-content: space-evenly; text-align: center }
.close-up canvas { width: clamp(70px, 100dvh - 575px - var(--signing, 0px), 280px); aspect-ratio: 1; contain: size }
.close-up h2 { font-size: 1.5rem }
hgroup p, small, .reading span { color: var(--faint); font-size: 0.8rem }
.seems { display: grid; color: var(--brass); font: italic 1.25rem var(--font-heading) }
.loose .seems { color: var(--alarm) }

/* The longest phrase lies unseen under each one, so that wrapping never moves the controls. */
.seems::before { content: attr(data-longest) / ""; clip-path: inset(50%) }
.seems::before, .seems span { grid-area: 1 / 1 }

fieldset {
  display: grid;
  gap: 8px;
  margin: 0;
  padding: 12px 0 0;
  border: 0;
  border-top: 1px solid var(--edge);
  border-radius: 0;
}

.reading { display: flex; align-items: baseline; gap: 8px }
.reading h3 { margin-right: auto; font-size: 1.15rem }
.reading input, .notches { font-size: 1.15rem; font-weight: bold }
.reading input { width: 4.5rem; text-align: right }

.dial { display: grid; grid-template-columns: 36px 1fr 36px; gap: 8px; align-items: center }
input[type="range"] { width: 100%; min-width: 0; margin: 0 }

.buttons { display: grid; grid-auto-flow: column; grid-auto-columns: 1fr; gap: 5px }
.buttons button { min-height: 40px; padding-inline: 0; font-size: 0.8rem; white-space: nowrap }
.chalk button { border: 1px dashed #8b9391; background: #1b2523; font: italic bold 1.2rem var(--font-heading) }
.chalk button[aria-pressed="true"] { border-color: transparent; background: var(--brass); color: var(--ink-on-brass) }

/* The close-up gives up the room that this button takes. */
.controls:has(.sign-off) { --signing: 52px }
.sign-off { flex: none; min-height: 40px; color: var(--brass); font-weight: bold }

.keys { text-align: center }

@media (width < 860px) or (height < 720px) or (pointer: coarse) {
  .keys { display: none }
  .close-up canvas { width: clamp(60px, 100dvh - 525px - var(--signing, 0px), 280px) }
}

@media (width < 860px) or (height < 540px) {
  .controls { gap: 6px }
  .close-up { grid-template-columns: auto 1fr; gap: 0 12px; justify-items: start; text-align: start }
  .close-up canvas { grid-area: 1 / 1 / 3; width: 84px }
  .close-up h2, .seems { font-size: 1.05rem }
  fieldset { grid-template-columns: 116px minmax(0, 1fr); gap: 5px 10px; align-items: center; padding-top: 6px }
  fieldset .buttons, fieldset small { grid-column: 1 / -1 }
  .controls:has(.sign-off) canvas { width: clamp(56px, 100dvh - 312px, 84px) }
  .sign-off { margin-top: 4px }
  .reading { gap: 4px }
  .reading input { width: 3.9rem; padding-inline: 6px }
  .reading span, .chalk + small { display: none }
}
