.response { position: relative; --code-min-height: 4.5rem; --code-max-height: 20rem; }
.remove { position: absolute; top: 0.4rem; right: 0.6rem; }

.fates {
  display: flex;
  flex-wrap: wrap;
  gap: 0.4rem 1.25rem;
  margin: 0;
  padding: 0.75rem 0 0;
  border-top: 1px solid var(--border);
  list-style: none;
}
.fates li { display: flex; align-items: center; gap: 0.4rem; max-width: 100%; margin: 0; }
.fates small { white-space: nowrap; }
