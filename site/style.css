@import "stet/look";

@palette { color: #17695c; gray: warm }

:root {
  --font-heading: "Iowan Old Style", "Palatino Linotype", Georgia, "Liberation Serif", serif;
  --upper-thread: #ff5238;
  --upper-thread-dark: #c42d17;
  --lower-thread: #2fb0ff;
  --mat: #1d3d38;
  --mat-text: #cfe3da;
  --chalk: #ffd257;
  --flawed: light-dark(#a82a14, #ff9a88);
}

h2, h3 { font-family: var(--font-heading); }
html, body { background: light-dark(#f5efe3, #171513); }

.panel {
  container-type: inline-size;
  overflow: clip;
  border: 1px solid var(--border);
  border-radius: 14px;
  background: var(--card);
  box-shadow: 0 2px 10px #3b2a0d12;
}

.eyebrow { color: var(--muted-foreground); font-size: 0.72rem; font-weight: 700; letter-spacing: 0.06em; text-transform: uppercase; }

/* Steel, thread and cloth */

.steel { fill: url(#steel); stroke: #4d565d; stroke-linejoin: round; }

.weaves { position: absolute; width: 0; height: 0; }

.thread { fill: none; stroke-linejoin: round; }
.thread-upper { --thread: var(--upper-thread); }
.thread-lower { --thread: var(--lower-thread); }
.thread-edge { stroke: color-mix(in srgb, var(--thread) 40%, black); stroke-width: calc(var(--gauge, 3.4px) + 1.6px); }
.thread-core { stroke: var(--thread); stroke-width: var(--gauge, 3.4px); stroke-linecap: round; }
.thread-twist { stroke: #fff6; stroke-width: calc(var(--gauge, 3.4px) / 3); stroke-dasharray: 3 3; }

.cloth-voile { --dye: #e2d3ee; --weave: url(#weave-voile); }
.cloth-jersey { --dye: #c5d2b4; --weave: url(#weave-jersey); }
.cloth-cotton { --dye: #f2e2b8; --weave: url(#weave-cotton); }
.cloth-tweed { --dye: #ab977b; --weave: url(#weave-tweed); }
.cloth-denim { --dye: #3b4a82; --weave: url(#weave-denim); }
.cloth-dye { fill: var(--dye); stroke: #0003; }
.parting, .tear { fill: var(--mat); stroke: #fffc; stroke-width: 1; }
.cloth-weave { fill: var(--weave); }
