.notebook { margin-top: 1.1rem; padding: 0.9rem 1rem; }
h2 { margin: 0 0 0.4rem; font-size: 1.3rem; }

/* The table takes these two widths in pixels, but what's in them grows with the font. */
.notebook :global(th:nth-child(1)) { width: 6.25rem; }
.notebook :global(th:nth-child(2)) { width: 8.75rem; }

[aria-pressed="true"] { background: var(--chalk); color: #222; }
