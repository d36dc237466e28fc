.caption {
  position: absolute;
  inset: 10px 10px auto;
  display: grid;
  justify-content: center;
  pointer-events: none;
}

.caption p {
  margin: 0;
  padding: 6px 14px;
  border-radius: 16px;
  background: rgb(13 16 36 / 0.72);
  font-size: 0.9rem;
  text-align: center;
}

.caption .refusal { background: #9d2f2a; color: #fff }
.caption .shaping { background: var(--shaping); color: #062236 }
.caption .loss { background: var(--gold); color: #3a2405 }
.caption .triumph { color: var(--gold); font: italic 1.05rem var(--font-heading) }

/* The words have to leave the knob of a high hill in view. */
.caption.over-knobs { top: 4px }
.caption.over-knobs p { padding-block: 2px; font-size: 0.8rem }

/* A small sky has no room for words, so they go under the plan. It's small in a narrow window, and on
   any phone that's held sideways. The test for that is the same as in style.css. */
@media (max-width: 620px),
  (pointer: coarse) and (orientation: landscape) and ((width <= 900px) or (height <= 560px)) {
  .caption { position: static; align-items: center; height: 44px }
  .caption p, .caption .triumph { padding: 3px 10px; font-size: 0.8rem; line-height: 1.2 }
}
