aside { padding: 16px; border: 1px solid var(--edge); border-radius: var(--radius); background: var(--panel) }
h3 { margin: 0 0 8px; font: 1.2rem var(--font-heading) }
p { margin: 0 0 12px; color: var(--muted-foreground) }
code { color: var(--gold) }

/* Each section of the choir is a row. */
dl { display: grid; grid-template-columns: repeat(3, 1fr); gap: 8px; margin: 0 }
dt { color: var(--voice) }
dd { margin: 0; white-space: nowrap }
