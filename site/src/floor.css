.floor {
  position: relative;
  display: grid;
  grid-auto-rows: minmax(0, 1fr);
  flex: 1;
  min-height: 0;
  overflow: hidden;
  border-radius: 10px;
  box-shadow: 0 0 0 1px var(--edge);
}

.across-3 { grid-template-columns: repeat(3, minmax(0, 1fr)) }
.across-4 { grid-template-columns: repeat(4, minmax(0, 1fr)) }

canvas { position: absolute; inset: 0; width: 100%; height: 100% }

.stand {
  position: relative;
  height: 100%;
  padding: 0;
  background: none;
  outline-offset: -3px;
  cursor: pointer;
  container-type: inline-size;
}

/* A plate sits on the front of a bench, which paint/room.stet draws 46 pixels high. */
.plate {
  position: absolute;
  inset: auto 3px 5px;
  display: flex;
  flex-wrap: wrap;
  place-content: center space-between;
  gap: 3px 4px;
  align-items: baseline;
  max-width: 196px;
  height: 34px;
  margin-inline: auto;
  padding-inline: 8px;
  border: 1px solid #5b4a30;
  border-radius: 4px;
  background: #17130f;
  color: #d5c8ac;
  font-size: 13px;
  line-height: 1.1;
  white-space: nowrap;
  transition: border-color 0.4s, color 0.4s;
}

.plate b { color: var(--brass); font: bold 15px/1 var(--font-heading) }
.spokes { color: var(--faint) }
.stand:hover .plate { border-color: #9a7d48 }
.stand[aria-pressed="true"] .plate { border-color: var(--brass); color: #fff3d6 }

.shake {
  flex: 0 0 100%;
  height: 6px;
  overflow: hidden;
  border-radius: 3px;
  background: #332b22;
  forced-color-adjust: none;
}

.shake span { display: block; height: 100%; background: #e5a23f }
.alarming .shake span { background: #ff5c42 }
.plate.alarming { border-color: #ff5c42; background: #3a1510 }
.lost + .plate { filter: grayscale(1); opacity: 0.5 }

.noise {
  position: absolute;
  inset: auto 0 54px;
  width: fit-content;
  margin-inline: auto;
  padding: 2px 10px;
  border-radius: 3px;
  background: #efe4c8;
  color: #241a0c;
  font: italic bold clamp(10px, 7cqi, 16px) / 1.3 var(--font-heading);
  rotate: -3deg;
  animation: appear 0.5s;
}

/* This waits until the falling wheel is out from under it. */
.noise.lost { bottom: 62%; background: #a3301e; color: #fff; animation: appear 0.5s 0.8s backwards }

@keyframes appear { from { opacity: 0 } }

@container (width < 185px) {
  .plate { padding-inline: 5px; font-size: 11px }
  .plate b { font-size: 12px }
  .spokes { display: none }
  .noise { bottom: 48px; padding: 1px 3px; white-space: nowrap }
}

@container (width < 86px) {
  .plate { column-gap: 2px; inset-inline: 1px; padding-inline: 2px; font-size: min(11px, 14.5cqi) }
  .plate b { font-size: 1.1em }
}

@media (width < 620px) or ((width < 860px) and (height >= 540px)) {
  .floor { flex: none; height: clamp(290px, 100dvh - 340px, 63vw + 138px) }
  .stands-6 { height: clamp(230px, 100dvh - 340px, 56vw + 92px) }
  .piecework { height: clamp(230px, 100dvh - 394px, 56vw + 92px) }
  .stands-3 { height: calc(30vw + 46px) }
}
