svg { display: block; width: 100%; max-height: 52vh; border-radius: 10px; background: var(--mat); --gauge: 2.4px; }
text { fill: var(--mat-text); font-size: 12px; }
.leader { stroke: var(--mat-text); stroke-width: 0.6; }
.eye { fill: var(--mat); }
.race { fill: none; stroke: #ffffff14; stroke-width: 16; }
.wound { fill: none; stroke: var(--lower-thread); stroke-width: 15; }
