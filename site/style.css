@import "stet/look";

@palette { color: #a8540f; gray: warm }

:root {
  --font-heading: "Iowan Old Style", Charter, "Bitstream Charter", Georgia, serif;
  --font-mono: ui-monospace, "SF Mono", Menlo, Consolas, "Liberation Mono", monospace;
  --paper: light-dark(#faf5ec, #171310);
  --panel-radius: 14px;
  --good: light-dark(#1c6b3a, #7fd6a0);
  --bad: light-dark(#a82a1c, #ff9d8f);
  --wary: light-dark(#7d5300, #f0c36a);
}

body { background: var(--paper); }
section { display: flex; flex-direction: column; gap: 0.75rem; min-width: 0; }
h2 { font-size: 1.35rem; }
code { padding: 0; border: 0; background: none; font: 0.94em var(--font-mono); font-weight: inherit; }
code, pre { overflow-wrap: anywhere; }
pre { margin: 0; padding: 0.6rem 0.75rem; font: 0.8rem/1.5 var(--font-mono); white-space: pre-wrap; }

/* A cookie's number is drawn on a biscuit with a bite out of it. */
.token {
  display: inline-grid;
  flex: none;
  place-items: center;
  width: 1.5rem;
  height: 1.5rem;
  border-radius: 50%;
  background: oklch(0.8 0.12 var(--hue));
  color: #21160c;
  font: 700 0.75rem var(--font-sans);
  mask: radial-gradient(circle at 96% 14%, transparent 0.27rem, black 0.3rem);
}

.note {
  display: flex;
  gap: 0.5rem;
  padding: 0.5rem 0.65rem;
  border-radius: 8px;
  background: color-mix(in srgb, currentColor 9%, transparent);
  font-size: 0.83rem;
}
.note svg { flex: none; margin-top: 0.15em; }
.note.rejection { color: var(--bad); }
.note.caution { color: var(--wary); }

.cookie-link { display: inline-flex; align-items: center; gap: 0.4rem; min-width: 0; width: auto; }
.cookie-link b {
  overflow: hidden;
  font-family: var(--font-mono);
  text-overflow: ellipsis;
  white-space: nowrap;
}
.cookie-link:hover b { text-decoration: underline; }

.option { color: var(--muted-foreground); font-size: 0.83rem; font-weight: 400; }

.panel {
  display: flex;
  flex-direction: column;
  gap: 0.75rem;
  padding: 1rem;
  border: 1px solid var(--border);
  border-radius: var(--panel-radius);
  background: var(--card);
}

.page { max-width: 92rem; margin: auto; padding: 1.5rem clamp(0.75rem, 3vw, 2rem) 3rem; }
.page > footer { margin-top: 2rem; font-size: 0.83rem; }

.masthead { display: flex; flex-wrap: wrap; align-items: center; gap: 0.9rem; margin-bottom: 1.5rem; }
.masthead .logo { width: 3rem; height: 3rem; color: #6b3410; fill: #e9b872; }
.masthead hgroup { flex: 1 1 16rem; }
.masthead h1 { font-size: clamp(1.5rem, 3vw, 2rem); }

main { display: grid; grid-template-columns: minmax(0, 1fr); gap: 1.75rem; align-items: start; }
section:focus { outline: none; }
section > header {
  display: flex;
  flex-wrap: wrap;
  align-items: center;
  justify-content: space-between;
  gap: 0 1rem;
  min-height: 2rem;
}

/* On a wide screen, the request and its answer stay in sight beside everything else. */
@media screen and (min-width: 62rem) {
  main { grid-template: auto auto 1fr / minmax(0, 1fr) clamp(24rem, 35%, 31rem); }
  main > section { grid-column: 1; }
  main > #request {
    position: sticky;
    top: 0.5rem;
    grid-area: 1 / 2 / span 3;
    max-height: calc(100dvh - 1rem);
    overflow-y: auto;
    scrollbar-width: thin;
  }
}
