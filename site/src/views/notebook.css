.notebook { margin-top: 1.1rem; padding: 0.9rem 1rem; }
h2 { margin: 0 0 0.4rem; font-size: 1.3rem; }
[aria-pressed="true"] { background: var(--chalk); color: #222; }
