.run-bar {
  display: flex;
  flex-wrap: wrap;
  gap: 0.5rem;
  align-items: center;
  justify-content: end;
  padding: 0.6rem 1rem;
  border-bottom: 1px solid var(--border);
}

/* It has room for two lines, so that the controls don't move under the pointer as it changes. */
.notice { flex: 1 1 0; align-content: center; min-height: 2lh; margin: 0; font-size: 0.875rem; line-height: 1.35; }
.notice.refused { color: var(--flawed); font-weight: 600; }

@container (max-width: 35rem) {
  .notice { flex-basis: 100%; }
}
