.stage {
  position: relative;
  background: linear-gradient(light-dark(#fdf8ec, #34302a), light-dark(#f0e3c8, #26221d) 97.5%, #b98a54 0);
  user-select: none;
}

svg { display: block; width: 100%; --gauge: 2.2px; }
text { fill: var(--foreground); font-size: 13px; text-anchor: middle; }

.target { cursor: pointer; }
.halo { fill: transparent; }
.target:hover .halo { fill: #fff5; }
.numeral { fill: #fffdf7; stroke: #4d565d; }
.numeral + text { fill: #222; font-weight: 700; }
.visited .numeral { fill: var(--upper-thread-dark); stroke: #fff; }
.visited .numeral + text { fill: #fff; }
.next .numeral { fill: var(--chalk); }
.next .halo { fill: #ffd25740; stroke: #e9a800; stroke-width: 3; }

/* This doesn't grow with the font, since the picture doesn't, and it would cover the numbers. */
.handle {
  position: absolute;
  display: grid;
  place-items: center;
  width: 30px;
  height: 30px;
  border: 2px solid var(--upper-thread);
  border-radius: 50%;
  background: #fff;
  box-shadow: 0 2px 6px #0005;
  color: var(--upper-thread-dark);
  cursor: grab;
  translate: -50% -50%;
  touch-action: pinch-zoom;
}

.handle :global(svg) { width: 16px; height: 16px; }
.handle:active { cursor: grabbing; }
