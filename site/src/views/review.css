.verdict, .transport { display: flex; flex-wrap: wrap; align-items: center; gap: 10px 32px }
hgroup { margin: 0 auto 0 0 }
h2 { margin: 0; font-size: 1.9rem; font-weight: 400; line-height: 1.1 }
dt strong { color: var(--gold) }
hgroup p { margin: 0; overflow-wrap: anywhere }

.transport { column-gap: 14px; font-variant-numeric: tabular-nums }
.transport button { min-width: 9.5rem }
.legend { display: flex; gap: 16px; margin: 0 0 0 auto; padding: 0; list-style: none; color: var(--muted-foreground); font-size: 0.8rem }
.legend li { margin: 0 }
.legend li::before { content: ""; display: inline-block; width: 18px; height: 7px; margin-right: 6px; background: var(--held) }
.legend .strained::before { background: var(--tired) }
.legend .missing::before { background: none; box-shadow: inset 0 0 0 2px var(--hole) }

.encore { display: flex; flex: 1; gap: 12px; min-height: 300px }
.holes { flex: none; width: 376px; contain: size }
.holes > :global(*) { margin-inline: 0 }
.holes :global(:is(th, td)) { padding-inline: 6px }
.holes :global(tr > :last-child) { padding-inline-start: 12px }

@media (width < 1000px) {
  .encore { display: grid; flex: none; grid-auto-rows: 300px }
  .holes { width: auto }
  .legend { margin-left: 0 }
}
