.enamel { fill: url(#enamel); stroke: #3f7565; stroke-width: 1.5; }
.rubber { fill: #27403a; }
.wood { fill: #d8ad73; stroke: #8b6534; }
.spool { fill: var(--upper-thread); }
.bobbin { fill: var(--lower-thread); }
.windings { stroke: #0003; stroke-width: 34; stroke-dasharray: 1 2.5; }
.wheel-ribs { stroke: #0004; stroke-width: 22; stroke-dasharray: 2 6; }
.wire { fill: none; stroke: #5d676e; stroke-width: 2.5; stroke-linecap: round; }
.gleam { fill: none; stroke: #fff8; stroke-width: 4; stroke-linecap: round; }
.vents { stroke: #3f7565; stroke-width: 4; stroke-linecap: round; }
.pinstripe { stroke: #f6e7b4; stroke-width: 1.5; }
.maker { fill: #24564a; font: italic 700 32px var(--font-heading); text-anchor: middle; }

.dial-face { fill: #fbf5e4; stroke: #3f7565; stroke-width: 1.5; }
.dial text { fill: #555; font-size: 12px; text-anchor: middle; }
.dial .set, .dial-mark { fill: var(--upper-thread-dark); font-weight: 700; }

.dial, .foot, .lifter, .left-disc, .right-disc { transition: rotate 200ms, translate 200ms; }
.lifter { transform-origin: 100px 175px; rotate: -35deg; }
.foot-raised .lifter { rotate: 30deg; }
.foot-raised .foot { translate: 0 -18px; }
.foot-raised .left-disc { translate: -4px; }
.foot-raised .right-disc { translate: 4px; }

@media (prefers-reduced-motion: no-preference) {
  .running .needle-bar { animation: plunge 60ms alternate infinite; --stroke: 14px; }
  .running .take-up { animation: plunge 60ms alternate infinite; --stroke: 6px; }
  .running .wheel-ribs { animation: spin 80ms linear infinite; }
}

@keyframes plunge { to { translate: 0 var(--stroke); } }
@keyframes spin { to { stroke-dashoffset: -8; } }
