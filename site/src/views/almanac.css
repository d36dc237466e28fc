.almanac { display: grid; grid-template-columns: minmax(0, 1fr); gap: 10px; align-content: start }

.days { display: flex; align-items: center; gap: 2px }
.days p { flex: 1; display: grid; justify-content: center; min-width: 0; margin: 0; text-align: center; line-height: 1.25 }
.days strong { font: 1rem var(--font-heading) }
.play { min-width: 8.6rem; margin-left: 6px }

.days small, .name small { color: var(--muted-foreground) }
.legend, .carvings { margin: 0; padding: 0; list-style: none }
.legend li, .carvings li { margin: 0 }

.legend {
  display: flex;
  flex-wrap: wrap;
  justify-content: center;
  gap: 2px 14px;
  color: var(--muted-foreground);
  font-size: 0.78rem;
}

.legend li { display: flex; align-items: center; gap: 6px }
.swatch { width: 9px; height: 14px; border-radius: 2px }
.swatch.kept { background: var(--gold) }
.swatch.missed { border: 1.5px solid var(--gold) }
.swatch.stray { background: var(--ember) }

.carvings li {
  display: flex;
  align-items: center;
  gap: 6px;
  padding-block: 3px;
  border-top: 1px solid var(--border);
  font-size: 0.875rem;
}

.carvings li > svg {
  flex: none;
  width: 26px;
  fill: none;
  stroke: #7d7f9e;
  stroke-width: 2.8;
  stroke-linecap: round;
  stroke-linejoin: round;
}

.carvings .lit > svg { stroke: var(--gold) }
.tally { display: flex; align-items: center; gap: 4px; margin-left: auto; font-size: 0.8rem; text-align: right }
.right .tally { color: var(--gold) }
.carvings button[aria-pressed] { background: none }

/* In a font that's too wide for one line, the name of the ring gives way. */
@media (min-width: 901px) {
  .name, .tally { white-space: nowrap }
  .name { overflow: hidden; text-overflow: ellipsis }
  .carvings button { flex: none }
}
