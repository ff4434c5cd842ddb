.concert { position: relative; display: flex; flex: 1; min-height: var(--least-stage-height) }
.veil { position: absolute; inset: 0; z-index: 2; display: grid; place-content: center; justify-items: center; gap: 16px; background: #0d0b1ac0 }
.veil h2 { margin: 0; font-size: 2rem; font-weight: 400 }

/* The height is fixed, so that a longer hint doesn't move the singers. */
footer { display: flex; flex: none; align-items: center; gap: 12px; height: 2.5rem }
label { flex: none; margin: 0 }
#hint { flex: 1; margin: 0; color: var(--muted-foreground); font: italic clamp(0.9rem, 2.4vw, 1.25rem) / 1.2 var(--font-heading); text-align: center }
#hint.advising { color: var(--foreground) }

@media (height < 480px) {
  footer { height: 2.25rem }
  #hint { font-size: 0.9rem }
}
