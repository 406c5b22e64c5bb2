.mat {
  display: block;
  width: 100%;
  user-select: none;
  background:
    linear-gradient(#ffffff0f 1px, transparent 1px) 0 0 / 22px 22px,
    linear-gradient(90deg, #ffffff0f 1px, transparent 1px) 0 0 / 22px 22px,
    var(--mat);
}

text { fill: var(--mat-text); font-size: 12px; }
.caption { font-weight: 700; letter-spacing: 0.12em; text-transform: uppercase; }
.setting, .pulled { text-anchor: end; }
.pulled { fill: var(--chalk); font-weight: 700; }

.column { cursor: pointer; text-anchor: middle; }
.column rect { fill: transparent; }
.column:hover rect { fill: #ffffff1c; }
.inspected rect { stroke: var(--chalk); stroke-width: 1.5; stroke-dasharray: 6 4; }
.pin circle { fill: var(--chalk); }
.pin text { fill: #222; font-size: 13px; font-weight: 700; }

@media (max-width: 600px) {
  text { font-size: 18px; }
}
