.answer { --code-max-height: 8rem; }

h3 { font: 700 1.35rem var(--font-heading); letter-spacing: 0; }
h4 {
  padding-top: 0.75rem;
  border-top: 1px solid var(--border);
  color: var(--muted-foreground);
  font: 600 0.72rem var(--font-sans);
  letter-spacing: 0.06em;
  text-transform: uppercase;
}

ul { display: flex; flex-direction: column; gap: 0.75rem; margin: 0; padding: 0; list-style: none; }
li { display: grid; grid-template-columns: minmax(0, 1fr); justify-items: start; gap: 0.15rem; margin: 0; }
#sent { flex-flow: row wrap; gap: 0.4rem 1rem; }
#sent li { max-width: 100%; }

.title { display: flex; align-items: center; gap: 0.5rem; max-width: 100%; white-space: nowrap; }
.reason { margin-inline-start: 1.9rem; }

details { justify-self: stretch; margin-inline-start: 1.9rem; padding: 0; border: 0; }
summary { padding: 0.15rem 0; color: var(--primary-text); font-size: 0.83rem; }
details small { display: block; margin-top: 0.3rem; color: var(--muted-foreground); }
