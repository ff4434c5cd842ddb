p:not(.muted) { color: var(--foreground) }
strong { color: var(--gold) }
h2:focus-visible { outline: none }
