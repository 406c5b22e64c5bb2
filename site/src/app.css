main { max-width: 88rem; margin-inline: auto; padding: 0.9rem clamp(0.6rem, 2vw, 1.5rem) 2.5rem; }

.masthead { display: flex; flex-wrap: wrap; gap: 0 1rem; align-items: baseline; }
.masthead h1 { margin: 0; font-size: 1.9rem; }
.masthead p { margin: 0; color: var(--muted-foreground); }
.job { padding: 0; }

.workbench { display: grid; grid-template-columns: repeat(2, minmax(0, 1fr)); gap: 1.1rem; }

@media (max-width: 900px) {
  .workbench { grid-template-columns: minmax(0, 1fr); }
}
