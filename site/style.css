@import "stet/look";

@palette { color: #f5cf7d; gray: neutral }

:root {
  --font-heading: "Iowan Old Style", "Palatino Linotype", Palatino, Georgia, "Liberation Serif", serif;
  --radius: 10px;
  --night: #0d0b1a;
  --panel: #17132c;
  --edge: #2f2952;
  --gold: #f5cf7d;
  --held: #b9b0ee;
  --tired: #ffa62b;
  --hole: #ff5d6c;
  --motion: paused;
  --least-stage-height: 300px;
}

/* The look's grays give way to the stage's violet. */
:root, main.dark {
  --background: var(--night);
  --card: var(--panel);
  --popover: var(--panel);
  --muted: var(--panel);
  --secondary: var(--edge);
  --accent: var(--edge);
  --border: var(--edge);
}

.moving { --motion: running }
.voice-bass { --voice: #7f9cff }
.voice-tenor { --voice: #4fd1c0 }
.voice-alto { --voice: #a9dc76 }
.voice-soprano { --voice: #dba4ff }

html, body, main.dark { background: var(--night) }

main {
  display: flex;
  flex-direction: column;
  gap: 10px;
  max-width: 1500px;
  height: max(100dvh, 480px);
  margin: auto;
  padding: 12px clamp(6px, 2vw, 24px) 16px;
}

main > header { display: flex; align-items: center; gap: 6px }
h2 { font-family: var(--font-heading) }
h1 { margin: 0 auto 0 0; color: var(--gold); font-size: clamp(1.1rem, 4vw, 1.6rem); font-style: italic; font-weight: 400 }

.figures { display: flex; gap: clamp(14px, 2vw, 28px); margin: 0; font: clamp(1.1rem, 4vw, 1.7rem) / 1.15 var(--font-heading); white-space: nowrap }
.figures dt { color: var(--muted-foreground); font: 0.75rem var(--font-sans) }
.figures dd { margin: 0; font-variant-numeric: lining-nums tabular-nums }

/* Nobody can scroll while conducting, so the stage shrinks to what's left of the screen. */
main.performing { --least-stage-height: 0; height: 100dvh }

/* A browser that takes one finger for a scroll ignores the taps of the others. */
main.performing.moving { touch-action: pinch-zoom }

@media (height < 480px) {
  main.performing { gap: 2px; padding-block: 4px 0 }
  .performing .figures { font-size: 1.1rem }
}
