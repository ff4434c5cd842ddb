.timeline { position: relative; flex: none; margin-left: 24px; padding-bottom: 8px; border-radius: 6px; background: var(--panel) }
.timeline:has(:focus-visible) { outline: 2px solid var(--gold); outline-offset: 2px }
input { position: absolute; inset: 0 -6px; width: calc(100% + 12px); max-width: none; height: 100%; margin: 0; opacity: 0; cursor: col-resize }

.headings { display: flex; height: 1.7em; overflow: hidden; color: var(--muted-foreground); font: 0.85rem / 1.7 var(--font-heading) }
.headings span { overflow: hidden; box-shadow: inset 1px -1px var(--edge); text-indent: 6px; text-overflow: ellipsis; white-space: nowrap }
.headings::after { content: ""; flex: 1; box-shadow: inset 1px -1px var(--edge) }
.roll { position: relative; height: clamp(110px, 18dvh, 220px) }
.guide { position: absolute; left: -24px; translate: 0 -50%; color: var(--muted-foreground); font-size: 0.7rem }
.playhead { position: absolute; inset-block: -3px; width: 2px; margin-left: -1px; background: white; box-shadow: 0 0 8px white }

svg { display: block; width: 100%; height: 100%; overflow: visible }
.held { fill: var(--held); shape-rendering: crispEdges }
.strained { fill: var(--tired) }
.shadow { fill: var(--hole); opacity: 0.16 }
.hole { fill: var(--night); stroke: var(--hole); stroke-width: 2; vector-effect: non-scaling-stroke }
