@import "stet/look";

@palette { color: #a8540f; gray: warm }

:root {
  --font-heading: "Iowan Old Style", Charter, "Bitstream Charter", Georgia, serif;
  --font-mono: ui-monospace, Menlo, Consolas, "DejaVu Sans Mono", monospace;
  --paper: light-dark(#faf5ec, #171310);
  --panel-radius: 14px;
  --bad: light-dark(#a82a1c, #ff9d8f);
  --wary: light-dark(#7d5300, #f0c36a);
}

body { background: var(--paper); }
section { display: flex; flex-direction: column; gap: 0.75rem; min-width: 0; }
h2, h3, h4, p { margin: 0; }
h2 { font: 700 1.45rem var(--font-heading); letter-spacing: 0; }

.empty { padding-block: 2rem; border: 1px dashed var(--input); border-radius: var(--panel-radius); }

.note {
  display: flex;
  gap: 0.5rem;
  padding: 0.5rem 0.65rem;
  border-radius: 8px;
  background: color-mix(in srgb, currentColor 9%, transparent);
  font-size: 0.83rem;
}
.note svg { flex: none; margin-top: 0.15em; }
.note.relation { color: var(--primary-text); }
.note.rejection { color: var(--bad); }
.note.caution { color: var(--wary); }

.option { color: var(--muted-foreground); font-size: 0.83rem; font-weight: 400; }

.panel {
  display: flex;
  flex-direction: column;
  gap: 0.75rem;
  padding: 1rem;
  border: 1px solid var(--border);
  border-radius: var(--panel-radius);
  background: var(--card);
}

.page { max-width: 92rem; margin: auto; padding: 1.5rem clamp(0.75rem, 3vw, 2rem) 3rem; }
.page > footer { margin-top: 2rem; font-size: 0.83rem; }

.masthead { display: flex; flex-wrap: wrap; align-items: center; gap: 0.9rem; margin-bottom: 1.5rem; }
.masthead .logo { width: 3rem; height: 3rem; color: #6b3410; fill: #e9b872; }
.masthead hgroup { flex: 1 1 16rem; }
.masthead .note { flex-basis: 100%; }
.masthead h1 { font-size: clamp(1.6rem, 3vw, 2.25rem); letter-spacing: -0.01em; }

main { display: grid; grid-template-columns: minmax(0, 1fr); gap: 1.75rem; align-items: start; }
section:focus { outline: none; }
section > header {
  display: flex;
  flex-wrap: wrap;
  align-items: center;
  justify-content: space-between;
  gap: 0 1rem;
  min-height: 2rem;
}

/* On a wide screen, the request and its answer stay in sight beside everything else. */
@media screen and (min-width: 62rem) {
  main { grid-template: auto auto 1fr / minmax(0, 1fr) clamp(24rem, 35%, 31rem); }
  main > section { grid-column: 1; }
  main > #request {
    position: sticky;
    top: 0.5rem;
    grid-area: 1 / 2 / span 3;
    max-height: calc(100dvh - 1rem);
    overflow-y: auto;
    scrollbar-color: var(--border) transparent;
    scrollbar-width: thin;
  }
}
