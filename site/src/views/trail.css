.trail { display: grid; grid-template-columns: minmax(0, 1fr); gap: 0.75rem; }

header, .start { display: flex; flex-wrap: wrap; align-items: center; gap: 0.3rem 0.6rem; }
h3 { flex: 1 0 12rem; font: 700 1.1rem var(--font-heading); letter-spacing: 0; }
select { width: auto; max-width: 100%; }

ol, ul { margin: 0; padding: 0; list-style: none; }

.step {
  position: relative;
  display: grid;
  grid-template-columns: 1.6rem minmax(0, 1fr);
  gap: 0.25rem 0.6rem;
  margin: 0;
}
.step:not(:last-child) { padding-bottom: 0.9rem; }
.step:not(:last-child)::before {
  content: "";
  position: absolute;
  inset: 1.6rem auto 0 0.8rem;
  border-left: 1px solid var(--input);
}

/* A step's number is square and plain, so that it isn't taken for a cookie's. */
.step-number {
  display: grid;
  place-content: center;
  height: 1.6rem;
  border: 1px solid var(--input);
  border-radius: 5px;
  font: 700 0.78rem var(--font-sans);
}

.asked { display: flex; flex-wrap: wrap; align-items: center; gap: 0.15rem 0.6rem; }
h4 { font: 700 0.85rem/1.6 var(--font-mono); overflow-wrap: anywhere; }

dl {
  --terms: 5.2rem;
  display: grid;
  grid-column: 2;
  grid-template-columns: var(--terms) minmax(0, 1fr);
  align-items: baseline;
  gap: 0.15rem 0;
  margin: 0;
  font-size: 0.85rem;
}
dt { color: var(--muted-foreground); }
dd { margin: 0; }
.going { display: flex; flex-wrap: wrap; gap: 0.3rem 1rem; margin-bottom: 0.3rem; }
.going li { max-width: 100%; margin: 0; }
/* Long names often differ only at the end, and a phone has no tooltip. */
.going :global(.cookie-link b) { overflow-wrap: anywhere; text-align: start; white-space: normal; }
.cookie-header {
  --code-max-height: none;
  margin-bottom: 0.2rem;
  border: 1px solid var(--border);
  border-radius: 6px;
  overflow: hidden;
}
.gets { display: flex; flex-wrap: wrap; align-items: baseline; gap: 0.25rem 0.75rem; }

details { margin: 0; padding: 0; border: 0; }
summary { width: fit-content; padding: 0; color: var(--primary-text); overflow-wrap: anywhere; }

/* The reasons take the terms' column too, which they need on a phone. */
.leaves ul { display: flex; flex-direction: column; gap: 0.6rem; margin: 0.4rem 0 0.4rem calc(-1 * var(--terms)); }
