.hindsight { display: grid; grid-template-columns: minmax(0, 1fr); gap: 8px }
header, .zooms { display: flex; flex-wrap: wrap; gap: 6px; align-items: center }
h3 { margin-right: auto; font-size: 1.25rem }
.zooms [aria-pressed="true"] { background: var(--brass); color: var(--ink-on-brass) }

canvas {
  width: 100%;
  height: clamp(240px, 100dvh - 410px, 520px);
  cursor: crosshair;
  touch-action: pan-y;
}

/* The slider's travel lines up with the plot, whose margins are in paint/chart.stet. */
.scrubber { display: grid; grid-template-columns: 42px 1fr; align-items: center; padding-right: 8px }
.scrubber input { width: 100%; margin: 0 }

.legend {
  display: flex;
  flex-wrap: wrap;
  gap: 2px 20px;
  justify-content: center;
  margin: 0;
  padding: 0;
  color: #cfc8b8;
  font-size: 0.8rem;
}

.legend li { display: flex; gap: 6px; align-items: center; margin: 0 }
.legend li::before { content: ""; width: 16px; height: 12px }
.legend .truth::before { height: 4px; background: var(--truth) }
.legend .seen::before { width: 7px; height: 7px; border-radius: 50%; background: var(--brass) }

/* The bands' colors come from `Band`, in paint/chart.stet. */
.legend .band::before { background: var(--swatch) }

/* In a high-contrast theme, the legend keeps the chart's panel too. A band's swatch is then just as
   faint as paint/chart.stet draws the band, and has an edge. A false standstill lies over a visit. */
@media (forced-colors: active) {
  .legend { padding: 4px; background: var(--panel); color: #fff; forced-color-adjust: none }
  .legend .band::before { background: var(--band); outline: 1px solid var(--faint) }
  .legend .fooled::before { background: linear-gradient(var(--band) 0 0), var(--visit-band) }
}
