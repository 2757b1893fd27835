.chart { display: grid; gap: 1.25rem; overflow: clip }
.scale, .bus {
  display: grid;
  grid-template: "name plot missing" / 14.5rem minmax(0, 1fr) 3.5rem;
}
.name { grid-area: name; padding: 0.4rem 0.75rem }
.plot { grid-area: plot; position: relative; width: 100% }
.missing { grid-area: missing; display: flex; align-items: center; justify-content: center; text-align: center }

.scale, .labels { align-items: end; color: var(--muted-foreground); font-size: 0.75rem; line-height: 1.25 }
.labels { height: 3.3rem }
.tick, .flag { position: absolute; translate: -50%; white-space: nowrap }
.tick { bottom: 0.4rem }
.flag {
  top: 0;
  padding: 0.3rem 0.6rem;
  border-radius: 1rem;
  background: var(--foreground);
  color: var(--background);
  font-weight: 650;
  pointer-events: none;
}
.flag.at-start { translate: 0 }
.flag.at-end { translate: -100% }
.flag.off-axis { background: var(--muted); color: var(--muted-foreground) }

/* The slider overhangs by half of its thumb, so that the thumb's middle follows the axis. */
.scale input { position: absolute; top: 0; left: -2rem; width: calc(100% + 4rem); max-width: none; height: 100%; margin: 0; appearance: none; opacity: 0; cursor: ew-resize }
.scale input::-webkit-slider-thumb { width: 4rem; height: 3rem; appearance: none }
.scale input::-moz-range-thumb { width: 4rem; height: 3rem }
.scale input:focus-visible + .flag { outline: 2px solid var(--ring); outline-offset: 2px }

.bus { border-top: 1px solid var(--border) }
.bus.chosen { background: color-mix(in srgb, var(--sign-lit) 16%, transparent); box-shadow: inset 3px 0 var(--sign-lit) }
.bus .name { display: flex; flex-wrap: wrap; align-content: center; align-items: center; gap: 0.1rem 0.5rem; font-variant-numeric: tabular-nums }
.bus small { display: flex; flex-basis: 100%; align-items: center; gap: 0.25rem; color: var(--muted-foreground) }
.verdict-good_enough small { color: var(--on-time) }
.verdict-late_too_often small { color: var(--late) }
.bus small.slipping { color: var(--late) }
.bus .missing { color: var(--late); font-weight: 650 }

.single { display: grid; grid-template-rows: auto minmax(6.25rem, 1fr) }
.single .plot { grid-area: auto }
.single svg.plot { border-block: 1px solid var(--border) }
.single .legend { margin-top: 0.4rem; padding: 0 }
.single small { display: flex; align-items: center; justify-content: end; gap: 0.25rem; margin-top: 0.4rem; color: var(--late) }

svg.plot { height: 100%; overflow: visible; contain: size }
.dots, .cross { overflow: visible }
.recent-strip { fill: var(--foreground); opacity: 0.045 }
.too-late { fill: var(--late); opacity: 0.07 }
.grid { stroke: var(--border) }
.deadline { stroke: var(--foreground); stroke-width: 1.5 }
.due { stroke: var(--muted-foreground); stroke-dasharray: 2 3 }
circle { color: var(--on-time); fill: currentColor; stroke: var(--card) }
.crowded circle { r: 3.5px; stroke-width: 0.5 }
circle.late { color: var(--late) }
circle.off-axis { fill: var(--card); stroke: currentColor; stroke-width: 2 }
.older circle { fill-opacity: 0.65 }
.recent circle { stroke: var(--foreground); stroke-width: 2 }
.cross rect { fill: var(--late); stroke: var(--foreground); stroke-width: 1.5 }
.cross path { stroke: var(--card); stroke-width: 2; stroke-linecap: round }
circle:hover { stroke: var(--foreground) }

.legend { display: flex; flex-wrap: wrap; gap: 0.3rem 1.25rem; margin: 0; padding: 0 0.75rem; color: var(--muted-foreground); font-size: 0.8rem }
.legend li { display: flex; align-items: center; gap: 0.4rem; margin: 0 }
.legend :global(svg) { color: var(--late) }
.swatch { width: 10px; height: 10px; border-radius: 50%; background: var(--on-time) }
.swatch.recent { flex: none; width: 14px; height: 14px; border: 2px solid var(--foreground) }
.swatch.late { background: var(--late) }
.swatch.off-axis { border: 2px solid var(--late); background: none }
.swatch.due { width: 0; height: 14px; border-left: 2px dotted; border-radius: 0; background: none }

/* On a phone the dots get the whole width, under their bus's name. */
@media (width < 48rem) {
  .chart { padding-inline: 0 }
  .scale, .bus { grid-template: "name missing" "plot plot" / minmax(0, 1fr) auto; padding-inline: 0.75rem }
  .scale .name, .scale .missing, .tick:nth-of-type(even) { display: none }
  .bus .name { padding-inline: 0 }
  .bus small { flex-basis: auto }
}
