#ring {
  display: block;
  width: min(100%, var(--ring-size));
  margin-inline: auto;
  border-radius: 50%;
  cursor: pointer;
  touch-action: none;
  user-select: none;
}

/* A press focuses the ring too, and only the keyboard needs to be shown that. */
#ring:focus:not(:focus-visible) { outline: none }

text {
  fill: var(--muted-foreground);
  font: italic 14px var(--font-heading);
  text-anchor: middle;
}

text.major { fill: var(--foreground); font-size: 16px }

/* An outline means that light is asked for, and a fill means that it came. */
.cell { stroke-width: 1.5; stroke-linejoin: round; transition: fill 0.15s }
.is-dark { fill: var(--unlit) }
.is-kept { fill: var(--gold); stroke: var(--gold) }
.is-missed { fill: transparent; stroke: var(--gold) }
.is-stray { fill: var(--ember) }

.hand path { fill: none; stroke: #fff; stroke-width: 2; stroke-linejoin: round }
.hand circle { fill: #fff }

.emblem {
  fill: none;
  stroke: #4a4d6b;
  stroke-width: 2.2;
  stroke-linecap: round;
  stroke-linejoin: round;
  transition: stroke 0.25s, filter 0.25s;
}

.emblem.lit { stroke: #ffe3a1; filter: drop-shadow(0 0 3px #ff9d2e) }
