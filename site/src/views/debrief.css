.debrief { display: grid; gap: 0.45rem; align-content: start; min-height: 9.5rem; padding: 0.9rem 1rem 1.1rem; outline: none; }
h2, h3, p, li { margin: 0; }
h2 { font-size: 1.3rem; }
h3 { font: 700 0.95rem/1.5rem var(--font-sans); }
p { font-size: 0.9rem; }

/* The result takes the button's room, so that nothing else comes under the pointer. */
.pull-test { display: flex; gap: 0.6rem; align-items: center; min-height: 2.4rem; }
.pull-result { color: var(--flawed); font: 700 1.1rem var(--font-heading); }
.pull-result.held { color: var(--primary-text); }

.suspects { display: flex; flex-wrap: wrap; gap: 0.35rem; align-items: center; }
.suspects .link { margin-inline-start: 0.4rem; }

.reply { padding: 0.45rem 0.7rem; border-radius: var(--radius); background: #ffd25740; font-weight: 600; }
.reply.right { background: #3fb98a30; }

.findings { display: grid; gap: 0.8rem; margin: 0.3rem 0 0; padding: 0; list-style: none; }
.findings li { display: grid; grid-template-columns: 1.5rem 1fr; gap: 0.6rem; }
.pin { display: grid; place-items: center; height: 1.5rem; border-radius: 50%; background: var(--chalk); color: #222; font-size: 0.8rem; font-weight: 700; }
.evidence { color: var(--flawed); }
p + .evidence, .mend { margin-top: 0.35rem; }
.mend { white-space: normal; }

.outdated { margin-top: 0.4rem; color: var(--muted-foreground); font-style: italic; }
