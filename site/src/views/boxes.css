.response { position: relative; --code-min-height: 4.5rem; --code-max-height: 20rem; }
.remove { position: absolute; top: 0.4rem; right: 0.6rem; }
.outcome { padding-top: 0.75rem; border-top: 1px solid var(--border); }
