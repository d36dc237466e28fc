.toolbar { display: flex; flex-wrap: wrap; align-items: center; gap: 4px 12px; padding-top: 10px }
[role="group"] { display: flex; align-items: center }

.gauge { flex: 1 1 190px; display: grid; gap: 5px }
.gauge p { margin: 0; color: var(--muted-foreground); font-size: 0.85rem; white-space: nowrap }
.gauge strong { color: var(--foreground); font-variant-numeric: tabular-nums }
.heap { height: 9px; border-radius: 3px; background: var(--unlit); overflow: hidden }

.heap div {
  height: 100%;
  background: repeating-linear-gradient(90deg, #d6c4a4 0 14px, #6b6254 14px 16px);
}
#grip { width: 7.4rem; padding-inline: 0; font-weight: 400 }

@container (max-width: 660px) {
  .one { order: 1; width: 100%; justify-content: space-between }

  /* A touch screen's buttons are wide, and shaping has seven of them. */
  .one > * { flex-shrink: 1; min-width: 0; padding-inline: 0 }
  #grip { flex: none; width: 6.6rem }
}

@media (max-width: 620px) {
  .toolbar { padding-top: 0 }
}
