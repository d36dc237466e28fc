/* What's in the box is global, since on open ground it comes from sharing.stet. */
.verdict {
  display: flex;
  align-items: center;
  gap: 12px;
  min-height: 64px;
  padding: 8px 12px 8px 14px;
  border: 1px solid transparent;
  border-radius: 10px;
  background: #171a33;
  transition: background 0.5s, border-color 0.5s, box-shadow 0.5s;
}

.verdict :global(p) { flex: 1; display: grid; gap: 2px; margin: 0; line-height: 1.3 }
.verdict :global(strong) { font: 1.05rem var(--font-heading) }
.verdict :global(small) { color: #b9bbd0; font-size: 0.78rem }
.verdict :global(button) { flex: none }

/* Beside two buttons, the words about the star go underneath, so that Hint stays under the finger. */
.verdict.chalked { display: grid; grid-template: minmax(46px, auto) auto / 1fr auto auto; gap: 2px 8px }
.verdict.chalked :global(p) { grid-area: 1 / 1 / -1 / -1; grid-template: subgrid / subgrid; align-items: center }
.verdict.chalked :global(small) { grid-area: 2 / 1 / -1 / -1 }
.verdict.chalked :global(button:first-of-type) { grid-area: 1 / 2; padding-inline: 10px }
.verdict.chalked :global(button:last-of-type) { grid-area: 1 / 3 }

.verdict.won { border-color: var(--gold); background: #33270f; box-shadow: 0 0 28px rgb(255 180 70 / 0.25) }
.verdict.won :global(strong) { color: var(--gold); font-size: 1.2rem }
