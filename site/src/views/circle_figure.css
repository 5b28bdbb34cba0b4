figure { display: grid; grid-template-columns: 7rem minmax(0, 1fr); align-items: center; gap: 0.6rem; margin: 0 }
ul { display: grid; gap: 0.3rem; margin: 0; padding: 0; font-size: 0.8rem; line-height: 1.3; list-style: none }
b { font-weight: 600 }
em, .score { color: var(--circle); white-space: nowrap }

.arc { fill: none; stroke: var(--circle); stroke-width: 2.5 }
.head { fill: var(--circle) }
.overruled .arc { stroke-dasharray: 3 4; stroke-width: 1.5 }

circle { fill: #706b62 }
circle.winner { fill: #14695f }
text { dominant-baseline: central; fill: #fff; font-size: 12px; font-weight: 700; text-anchor: middle }
