#ruler { position: absolute; inset-block: 0; width: 1.35em; visibility: hidden }
.string { position: absolute; inset-inline: 0; color: var(--gold); pointer-events: none; transition: top 0.45s }
.string::before { content: ""; position: absolute; inset: -1px 0 auto; border-top: 2px dashed }
.sung::before { border-top: 1px solid; opacity: 0.7; box-shadow: 0 0 14px 2px #f5cf7d66 }
.entering { color: #c4e4ff }
.broken { color: var(--hole) }

svg, .string::before { z-index: -1 }
svg { position: absolute; top: -11px; width: 100%; height: 22px; visibility: hidden }
.sung svg { visibility: visible }
path { fill: none; stroke: currentColor; stroke-width: 1.5; vector-effect: non-scaling-stroke }

.note, .coming { position: absolute; translate: 0 -50%; padding: 0 0.4em; border-radius: 1em; white-space: nowrap; transition: top 0.45s }
.note { right: calc(100% + 0.2em); font: 700 1.1em / 1.2 var(--font-heading) }
.coming { left: calc(100% + 0.3em); font-size: 0.9em; line-height: 1.4 }
.broken .note { background: var(--hole); color: var(--night) }
.unclaimed { background: var(--tired); color: var(--night); font-weight: 700 }
.cannot-be-met { background: var(--panel); color: var(--tired); font-weight: 400; box-shadow: inset 0 0 0 1px }
.unclaimed small { color: inherit; font-size: 0.8em }

@container stage (width < 800px) {
  .unclaimed small { display: none }
}

/* A phone has no margins to spare, so the labels sit on whichever end the singers can't reach. */
@container stage (width < 500px) {
  .note, .coming:not(.unclaimed) { background: var(--panel) }
  .note { right: auto; left: 0; z-index: 1 }
  .coming { left: 3.8em }
  .low .note { right: 0; left: auto }
  .low .coming { right: 3.8em; left: auto }
  .unclaimed small { display: inline }
  svg { top: -6px; height: 12px }
}

@media (prefers-reduced-motion: no-preference) {
  .sung svg { animation: vibrate ease-in-out infinite alternate; animation-play-state: var(--motion) }
}

@keyframes vibrate { to { scale: 1 -1 } }
