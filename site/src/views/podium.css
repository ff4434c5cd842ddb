.podium { display: flex; align-items: center; gap: clamp(10px, 3vw, 36px) }
.figures div { min-width: 3.9em }
.spending dd { color: var(--hole) }
#unbroken { color: var(--gold) }

ol { display: flex; flex: 1; align-items: end; gap: 5px; margin: 0; padding: 0; list-style: none }
li {
  position: relative;
  flex: 1;
  margin: 0;
  padding: 0 4px 4px;
  border-bottom: 3px solid var(--edge);
  color: var(--muted-foreground);
  font: 0.95rem var(--font-heading);
  text-align: center;
  white-space: nowrap;
}
li[aria-current] { flex: 1.8; color: var(--gold); font-size: clamp(1.1rem, 4vw, 1.9rem) }
.elapsed { position: absolute; bottom: -3px; left: 0; height: 3px; background: var(--gold) }

/* Someone's own names may be of any width. The present one is always whole, and the others give way. */
.own, .own li:not([aria-current]) { min-width: 0 }
.own li:not([aria-current]) { overflow: hidden; text-overflow: ellipsis }

@media (width < 1100px) {
  li:not([aria-current]) { display: none }
  .own li { line-height: 1; white-space: normal; overflow-wrap: anywhere }
}

@media (height < 480px) {
  li[aria-current] { font-size: 1.3rem }
}
