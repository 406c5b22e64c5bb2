rect { fill: #d5dadd; }
path { stroke: #232a2e; stroke-width: 0.8; }
.whole { stroke-width: 1.4; }
text { fill: #232a2e; font-size: 12px; }
.figure { text-anchor: middle; }

@media (max-width: 600px) {
  .figure { font-size: 17px; }
  .unit { font-size: 14px; }
}
