.notice { display: flex; align-items: center; gap: 0.75rem; margin-top: 0.5rem }
p { flex: 1; margin: 0 }

/* A save can fail wherever the page is scrolled to. */
.at-foot { position: fixed; inset: auto 0.5rem 0.5rem; z-index: 2; width: fit-content; margin: auto }
