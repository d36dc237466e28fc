#plan {
  display: block;
  width: 100%;
  aspect-ratio: 6 / 5;
  border-radius: 12px;
  touch-action: none;
  user-select: none;
}

.cursor-draw { cursor: crosshair }
.cursor-grab { cursor: move }
.cursor-sun, .cursor-widen { cursor: ew-resize }
.cursor-raise { cursor: ns-resize }
.cursor-idle, .is-shaping .cursor-draw { cursor: default }
.is-shaping #plan { box-shadow: 0 0 0 3px var(--shaping) }
