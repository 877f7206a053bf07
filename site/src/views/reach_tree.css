.scroller { container-type: inline-size; overflow-x: auto; }
.chart {
  --lane: clamp(1.65rem, (100cqi - 22rem) / var(--lanes), 6rem);
  --labels: 18rem;
  --row: 2.1rem;
  --overhang: 3.5rem;
  min-width: calc(var(--labels) + var(--lanes) * var(--lane) + var(--overhang));
}

/* Each name leans over its lane. */
.names { display: flex; justify-content: end; padding: 4rem var(--overhang) 0.4rem 0; }
.names :global(.cookie-link) { position: relative; flex: none; justify-content: center; width: var(--lane); }
.names :global(b) {
  position: absolute;
  bottom: 100%;
  left: 55%;
  max-width: 5.6rem;
  font-size: 0.75rem;
  rotate: -42deg;
  transform-origin: bottom left;
}

.places { padding: 0; border: 0; background: none; }
.place {
  height: var(--row);
  padding-block: 0;
  padding-inline-end: var(--overhang);
  border-radius: 0;
  box-shadow: inset 0 1px var(--border);
}
.place:has(.asked) { background: color-mix(in srgb, var(--primary) 14%, transparent); }

.label { display: flex; flex: 1; align-items: center; gap: 0.4rem; min-width: 0; }
.label :global(svg) { flex: none; color: var(--muted-foreground); }
.name { overflow: hidden; font-family: var(--font-mono); text-overflow: ellipsis; }
.host .name { font-weight: 700; }
.made-up, .made-up .name { color: var(--muted-foreground); font-style: italic; font-weight: 400; }

.lanes { display: flex; flex: none; }
.lane {
  display: grid;
  place-items: center;
  width: 1.5rem;
  height: var(--row);
  margin-inline: calc((var(--lane) - 1.5rem) / 2);
  background: radial-gradient(circle, var(--input) 1.5px, transparent 2px);
}
.lane.reached {
  background: oklch(0.8 0.12 var(--hue));
  color: #21160c;
  font: 600 0.7rem var(--font-sans);
}

@media (max-width: 40rem) {
  .chart { --labels: 11rem; --overhang: 1.5rem; }
  .label :global(svg), .label .badge { display: none; }
}
