.grid {
  display: grid;
  grid-template-columns: repeat(auto-fill, minmax(min(19rem, 100%), 1fr));
  gap: 1rem;
}

.cookie {
  display: flex;
  flex-direction: column;
  gap: 0.6rem;
  padding: 1rem;
  border: 1px solid var(--border);
  border-radius: var(--panel-radius);
  background: var(--card);
  scroll-margin: 1rem;
}
.cookie:not(.gone) { box-shadow: inset 0 3px oklch(0.8 0.12 var(--hue)); }
.cookie:focus { outline: 2px solid var(--primary); }
.cookie.gone { border: 1px dashed var(--input); background: none; }

header { display: flex; align-items: center; gap: 0.5rem; }
h3 {
  flex: 1;
  max-height: 4.2em;
  overflow-y: auto;
  font: 0.95rem/1.4 var(--font-mono);
  scrollbar-width: thin;
  word-break: break-all;
}
h3 span { color: var(--muted-foreground); }

dl { display: grid; grid-template-columns: auto minmax(0, 1fr); gap: 0.15rem 0.9rem; margin: 0; }
dt { color: var(--muted-foreground); }
dd { grid-column: 2; margin: 0; }
dd:not(.limit) { margin-bottom: 0.4rem; }
dd:not(.limit) small { display: block; }
strong { font-weight: 600; }
small { color: var(--muted-foreground); }

pre {
  max-height: 9rem;
  margin: 0;
  padding: 0.6rem 0.75rem;
  font: 0.8rem/1.5 var(--font-mono);
  overflow-wrap: anywhere;
  white-space: pre-wrap;
}
.copies { padding-top: 0.6rem; border-top: 1px solid var(--border); font-size: 0.83rem; }
ul { margin: 0; padding: 0; color: var(--muted-foreground); list-style: none; }
li, .rest { margin: 0.15rem 0 0; }

footer { margin-top: auto; color: var(--muted-foreground); font-size: 0.75rem; }
