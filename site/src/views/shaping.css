.shaping { display: flex; flex-wrap: wrap; align-items: center; gap: 6px 14px; padding-top: 8px }
label { display: flex; align-items: center; gap: 8px; margin: 0; font-size: 0.875rem; cursor: pointer }
label.on { color: var(--shaping) }
input:checked { background-color: var(--shaping) }
.additions { display: flex; flex-wrap: wrap; gap: 4px }
.restart { margin-left: auto }

@container (max-width: 660px) {
  .additions { order: 1; width: 100% }
}

@media (max-width: 620px) {
  .shaping { gap: 2px 14px; padding: 0 0 4px }
  .additions button { flex: auto; gap: 2px; padding-inline: 4px; font-size: 0.8rem }
}
