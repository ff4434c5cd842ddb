.figure { display: block; width: 100%; overflow: visible; transform-origin: 50% 100%; transition: scale 0.5s }
.halo { fill: transparent; stroke: transparent; stroke-width: 2; transition: fill 0.3s, stroke 0.3s }
.hair { stroke: #ffe9b855; stroke-width: 0.8 }
.robe { fill: #120f22; stroke: var(--voice); stroke-width: 2 }
.air { fill: var(--voice) }
.collar, .eyes { fill: #fbf4e6 }
.line { fill: none; stroke: #2a1820; stroke-width: 1.5; stroke-linecap: round; stroke-linejoin: round }
.pupils { stroke-width: 3.2 }
.mouth { fill: #4d1523 }
.flush { fill: #f0483c80 }
.sweat { fill: #bfe8ff }
.draft { fill: none; stroke: #d9f1ff; stroke-width: 1.6; stroke-linecap: round; stroke-dasharray: 7 5 }

.mood-easy .halo { fill: #ffe9b812 }
.mood-tired { --voice: var(--tired) }
.mood-tired .halo { fill: #ffa62b38; stroke: var(--tired) }
.mood-breathing { scale: 1.07; filter: brightness(0.72) }
.mood-gasping { --voice: var(--hole) }
.mood-gasping .halo { fill: #ff5d6c40 }

@media (prefers-reduced-motion: no-preference) {
  .mood-tired { animation: tremble 0.16s infinite alternate }
}

@keyframes tremble { from { rotate: -1.5deg } to { rotate: 1.5deg } }
