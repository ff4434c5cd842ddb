.rose { position: absolute; inset: 3%; width: 94%; height: 94%; opacity: 0.4; pointer-events: none; transition: opacity 0.3s }
.whole { opacity: 1 }
.tracery { fill: none }
.tracery, .petal, .heart { stroke: #d5c8ff18; stroke-width: 0.7 }
.petal { fill-opacity: 0.02; transition: fill-opacity 0.9s }
.lit { fill-opacity: 0.2 }
.heart { fill: var(--gold); fill-opacity: 0; transition: fill-opacity 0.3s }
.whole .heart { fill-opacity: 0.2 }
