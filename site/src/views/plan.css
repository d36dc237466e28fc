.plan { position: relative }

#plan {
  display: block;
  width: 100%;
  aspect-ratio: 6 / 5;
  border-radius: 12px;
  touch-action: none;
  user-select: none;
}

.cursor-draw { cursor: crosshair }
.cursor-grab { cursor: move }
.cursor-sun { cursor: ew-resize }

.caption {
  position: absolute;
  inset: 10px 10px auto;
  display: grid;
  justify-content: center;
  pointer-events: none;
}

.caption p {
  margin: 0;
  padding: 6px 14px;
  border-radius: 16px;
  background: rgb(13 16 36 / 0.72);
  font-size: 0.9rem;
  text-align: center;
}

.caption .refusal { background: #9d2f2a; color: #fff }
.caption .triumph { color: var(--gold); font: italic 1.05rem var(--font-heading) }

@media (max-width: 560px) {
  .caption { inset: 4px 4px auto }
  .caption p, .caption .triumph { padding: 2px 10px; font-size: 0.75rem }
}
