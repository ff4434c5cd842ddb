.editor { display: grid; grid-template-columns: minmax(0, 44rem) 22rem; align-items: start; justify-content: center; gap: 20px 32px; padding-bottom: 24px }
form { display: grid; grid-template-columns: minmax(0, 1fr); gap: 12px; max-width: none }
form > * { margin: 0 }
h2 { font-size: 1.9rem; font-weight: 400; line-height: 1.1 }
.chords { display: grid; grid-template-columns: auto minmax(0, 1fr) 5.2rem; gap: 6px }
.chords label { grid-column: 1 / -1; margin: 0 }
.numbers, textarea { padding-block: 8px; font: 1rem / 2rem var(--font-mono, monospace) }
.numbers { min-width: 2ch; margin-top: 1px; color: var(--muted-foreground); text-align: right }
.bad { color: var(--hole); font-weight: 700 }
.listens { position: relative; margin-top: 9px }
.listens button { position: absolute; width: 100%; height: 2rem; min-height: 0; padding: 0 }
textarea { max-width: none; max-height: none; margin: 0; field-sizing: fixed; overflow-y: hidden; resize: none; white-space: pre }

#faults ul { display: grid; gap: 4px; margin: 0; padding: 0 0 0 12px; border-left: 3px solid var(--hole); list-style: none; overflow-wrap: anywhere }
#faults li { margin: 0 }

@media (width < 1000px) {
  .editor { grid-template-columns: minmax(0, 1fr) }
}

@media (width < 600px) {
  .chords { grid-template-columns: auto minmax(0, 1fr) 2.5rem }
  textarea { font-family: var(--font-sans) }
}
