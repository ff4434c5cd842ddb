p:not(.muted) { color: var(--foreground) }
strong { color: var(--gold) }
