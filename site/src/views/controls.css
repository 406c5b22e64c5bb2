.controls { display: flex; flex-wrap: wrap; gap: 0.8rem 1.5rem; padding: 0.9rem 1rem 1.1rem; }
.group { display: grid; gap: 0.3rem; grid-template-rows: auto 1fr; align-items: center; }
.whole-row { flex-basis: 100%; }
.grow { flex: 1 1 10rem; }

.stitch-setting { display: flex; flex: 100%; flex-wrap: wrap; gap: inherit; }

.slider { display: flex; gap: 0.5rem; align-items: center; }

.choices { display: flex; flex-wrap: wrap; gap: 0.35rem; align-items: center; }
.choices .link { margin-inline-start: 0.4rem; }
.choices [aria-pressed="true"] { border-color: var(--primary-text); box-shadow: inset 0 0 0 1.5px var(--primary-text); }
.swatch { width: 0.9rem; height: 0.9rem; border: 1px solid #0004; border-radius: 3px; background: var(--dye); }

.guides { display: grid; grid-template-columns: repeat(6, 1fr); gap: 0.3rem; margin: 0; padding: 0; list-style: none; }
.guides li { margin: 0; }

.guides button {
  display: grid;
  grid-template-columns: 1.3rem 1fr;
  gap: 0.35rem;
  align-items: center;
  width: 100%;
  height: 100%;
  padding: 0.35rem;
  border: 1px dashed var(--input);
  border-radius: var(--radius);
  font-size: 0.78rem;
  line-height: 1.15;
  text-align: start;
  white-space: normal;
}

.guides b { display: grid; place-items: center; height: 1.3rem; border-radius: 50%; background: var(--muted); }
.guides [aria-pressed="true"] { border: 1px solid var(--upper-thread); background: color-mix(in srgb, var(--upper-thread) 9%, transparent); }
.guides [aria-pressed="true"] b { background: var(--upper-thread-dark); color: #fff; }
.guides .next { border: 1px solid var(--chalk); box-shadow: 0 0 0 2px var(--chalk); }
.guides .next b { background: var(--chalk); color: #222; }

/* A guide needs about 5.5rem, so the columns go by the font's size. */
@container (max-width: 36.5rem) {
  .guides { grid-template-columns: repeat(3, 1fr); }
}

@container (max-width: 18.5rem) {
  .guides { grid-template-columns: repeat(auto-fit, minmax(5.5rem, 1fr)); }
}
