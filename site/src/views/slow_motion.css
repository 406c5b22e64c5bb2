.slow-motion { width: min(42rem, 100vw - 1rem); max-width: none; --gap: 0.6rem; }
h2, p { margin: 0; }
h2 { font-size: 1.3rem; }
.narration { min-height: 2lh; }

.transport { display: grid; grid-template-columns: 5rem 1fr; gap: 1rem; align-items: center; }
.transport input { width: 100%; }

.pulls { display: grid; grid-template-columns: auto minmax(40%, 1fr); gap: 0.2rem 1rem; font-size: 0.85rem; }
.pulls b { display: flex; gap: 0.4rem; align-items: center; }
.pulls i { min-width: 2px; height: 0.6rem; border-radius: 2px; background: var(--thread); }
