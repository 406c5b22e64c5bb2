.lens { cursor: help; outline: none; }
.lens text { fill: var(--foreground); font-size: 13px; text-anchor: middle; }
.glass { fill: #fffdf7; stroke: #b68d4c; stroke-width: 3; }
.lens:hover .glass, .lens:focus .glass { stroke: var(--primary); stroke-width: 4; }

.recess { fill: #566067; }
.disc { transition: translate 200ms; }
.cut-thread { fill: var(--upper-thread); stroke: var(--upper-thread-dark); stroke-width: 1.5; }
.wound { fill: none; stroke: var(--lower-thread); stroke-width: 12; }
.spring { fill: none; stroke: #8b6534; stroke-width: 8; stroke-linecap: round; }

@media (max-width: 600px) {
  .lens text { font-size: 19px; }
}
