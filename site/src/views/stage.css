/* The singers are sized by the stage's height, so whatever holds it has to give it a definite one. */
.stage {
  container: stage / size;
  position: relative;
  flex: 1;
  overflow: hidden;
  border: 1px solid var(--edge);
  border-radius: 16px;
  background: radial-gradient(ellipse at 50% 40%, #261f4a, #131027 75%);
  user-select: none;
  -webkit-user-select: none;
  transition: border-color 0.2s, box-shadow 0.2s;
}
.broken { border-color: var(--hole); box-shadow: inset 0 0 60px #ff5d6c30 }

#risers {
  --figure: min(5.8cqw, 11.5cqh);
  position: absolute;
  inset: calc(var(--figure) * 0.35 + 6px) 8.2em calc(var(--figure) * 0.88 + 1.1em) 3.6em;
  display: flex;
  isolation: isolate;
  font-size: clamp(11px, 3cqh, 17px);
}
.column { position: relative; flex: 1 }
.rail { position: absolute; left: calc(50% - 3px); width: 6px; border-radius: 3px; background: var(--voice); opacity: 0.16 }
.column:has(:enabled:hover, :focus-visible) .rail { opacity: 0.55 }

/* A singer is raised so that their string passes behind their mouth. */
.singer {
  position: absolute;
  left: 0;
  display: grid;
  grid-template-columns: var(--figure);
  justify-content: center;
  justify-items: center;
  gap: 0;
  width: 100%;
  min-width: 0;
  padding: 0;
  border-radius: 12px;
  background: none;
  opacity: 1;
  translate: 0 calc(var(--figure) * -0.42);
  transition: top 0.45s;
}
.singer:enabled { cursor: grab; touch-action: none }
.singer:disabled { cursor: default }
.held .singer { z-index: 1; cursor: grabbing; transition: none }
.held .rail { opacity: 0.55 }
.target { position: absolute; inset-inline: -25%; height: 8px; border-radius: 4px; background: white; box-shadow: 0 0 16px 4px var(--voice); translate: 0 -50%; pointer-events: none }
.name { white-space: nowrap; color: var(--foreground); font-size: 0.8em; line-height: 1.3; text-shadow: 0 0 4px var(--night), 0 0 4px var(--night) }
.name::first-letter { color: var(--voice); font-weight: 700 }

@container stage (width < 800px) {
  #risers { --figure: min(6.6cqw, 11.5cqh); inset-inline: 3.1em 3.8em; font-size: 11px }
}

/* The columns are narrow on a phone, so each singer can be touched from further above and below. */
@container stage (width < 500px) {
  #risers { --figure: min(8.4cqw, 11.5cqh); inset-inline: 4px; font-size: 12px }
  .singer::before { content: ""; position: absolute; inset: -22px 0 }
}

.hint { position: absolute; left: 50%; width: calc(var(--figure) * 1.1); aspect-ratio: 1; border: 2px dashed white; border-radius: 50%; translate: -50% -58%; pointer-events: none }
.hint.destination { width: calc(var(--figure) * 0.5); background: #ffffff30; translate: -50% -50% }
.column:has(.destination) .rail { opacity: 0.55 }
