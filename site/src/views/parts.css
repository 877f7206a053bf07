code {
  padding: 0;
  border: 0;
  background: none;
  font-family: var(--font-mono);
  font-size: 0.94em;
  font-weight: inherit;
  overflow-wrap: anywhere;
}

details { margin: 0; padding: 0; border: 0; }
summary { width: fit-content; padding: 0; color: var(--primary-text); }

/* A cookie's number is drawn on a biscuit with a bite out of it. */
.token {
  display: inline-grid;
  flex: none;
  place-items: center;
  width: 1.5rem;
  height: 1.5rem;
  border-radius: 50%;
  background: oklch(0.8 0.12 var(--hue));
  color: #21160c;
  font: 700 0.75rem var(--font-sans);
  mask: radial-gradient(circle at 96% 14%, transparent 0.27rem, black 0.3rem);
}

.cookie-link {
  display: inline-flex;
  flex-shrink: 1;
  align-items: center;
  gap: 0.4rem;
  min-width: 0;
  max-width: 100%;
}
.cookie-link b {
  overflow: hidden;
  font-family: var(--font-mono);
  text-overflow: ellipsis;
  white-space: nowrap;
}
.cookie-link:hover b { text-decoration: underline; }

.fates {
  display: flex;
  flex-wrap: wrap;
  gap: 0.4rem 1.25rem;
  max-width: 100%;
  margin: 0;
  padding: 0;
  list-style: none;
}
.fates li { display: flex; align-items: center; gap: 0.4rem; max-width: 100%; margin: 0; }
.fates small { white-space: nowrap; }
