.program { display: flex; flex-wrap: wrap; gap: 12px 32px; margin-bottom: 4px }
.welcome { display: grid; flex: 1 1 340px; align-content: space-between; gap: 12px }
.welcome p { margin: 0; font: clamp(1rem, 3vw, 1.3rem) / 1.3 var(--font-heading) }
.pieces { display: grid; flex: 1.6 1 480px; grid-template-columns: repeat(3, minmax(0, 1fr)); gap: 8px }

.piece {
  display: flex;
  flex-direction: column;
  align-items: start;
  justify-content: space-between;
  gap: 3px;
  padding: 10px 12px;
  border: 1px solid var(--edge);
  border-radius: var(--radius);
  background: var(--panel);
  text-align: start;
  white-space: normal;
  overflow-wrap: anywhere;
}
.piece:hover { border-color: var(--held) }
.piece[aria-pressed="true"] { border-color: var(--gold); color: var(--gold); box-shadow: 0 0 18px #f5cf7d22 }
strong { font: clamp(0.95rem, 3vw, 1.3rem) / 1.15 var(--font-heading) }
.blurb { color: var(--muted-foreground); font-size: 0.82rem; line-height: 1.3 }
small { color: inherit; font-size: 0.75rem }

/* A saved piece's buttons lie over a corner of its card, since one button can't hold another. */
.saved { position: relative; display: grid }
.saved small { padding-right: 64px }
.tools { position: absolute; right: 4px; bottom: 4px; display: flex }
.program:has(.saved) .welcome { align-content: start }

@media (width < 600px) {
  .blurb { display: none }
  .piece { padding: 8px }
  .saved .piece { padding-bottom: 40px }
  .saved small { padding-right: 0 }
}
