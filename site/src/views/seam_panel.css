.inspector { display: flex; flex-wrap: wrap; gap: 0.2rem; align-items: center; justify-content: end; padding: 0.45rem 0.7rem; border-bottom: 1px solid var(--border); }
.reading { flex: 1 1 14rem; margin: 0 0.3rem; font-size: 0.875rem; line-height: 1.35; }

/* The zoom buttons move to the top corner, since the stitches' numbers are at the bottom. */
.magnifier :global(:has(> button)) { inset: 0.3rem 0.5rem auto auto; }
.magnifier :global(button) { width: 1.6rem; min-width: 0; height: 1.6rem; min-height: 0; padding: 0; }

@container (max-width: 560px) {
  .magnifier { padding-top: 1rem; background: var(--mat); }
}

/* In a single column, the evidence comes before the machine. */
@media (max-width: 900px) {
  .panel { order: -1; }
}
