.mounds { gap: 0; border: 0; box-shadow: none; overflow: visible; flex-wrap: wrap }
.mounds :global([role="tab"]) { padding: 3px; min-width: 0; border: 0; border-radius: 50%; box-shadow: none }
.mounds :global([role="tab"]::after) { display: none }

.seal {
  position: relative;
  display: grid;
  place-items: center;
  width: 30px;
  height: 30px;
  border-radius: 50%;
  background: var(--unlit);
  color: #b9bbd0;
  font-size: 0.85rem;
}

.is-solved, .is-starred { background: var(--gold); color: #3a2405 }
:global([aria-selected="true"]) > .seal { box-shadow: 0 0 0 2px var(--night), 0 0 0 3.5px #fff }

.seal :global(.star) {
  position: absolute;
  inset: -6px -5px auto auto;
  width: 16px;
  height: 16px;
  fill: #fff;
  stroke: var(--night);
}

@container (max-width: 680px) {
  .mounds { order: 1; width: 100%; justify-content: space-between; flex-wrap: nowrap }
  .mounds :global([role="tab"]) { flex: 0 1 36px; padding-inline: 0; justify-content: center }
  .seal { flex: none }
}
