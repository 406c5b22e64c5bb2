.hole { fill: #1c120a; opacity: 0.5; }
.hole.skipped { opacity: 0.8; stroke: #fff8; }
.fold-lit { fill: #fff; opacity: 0.6; }
.fold-shade { fill: #2a1a30; opacity: 0.27; }
