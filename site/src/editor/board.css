.board {
  position: relative;
}

.overlay {
  position: absolute;
  inset: 0;
  width: 100%;
  height: 100%;
  cursor: crosshair;
  touch-action: none;
  user-select: none;
  will-change: transform;
}

.overlay:focus:not(:focus-visible) {
  outline: none;
}

.new-land, .new-water, .new-patch, .loose-stroke, .rubbing, .glow, .nib {
  fill: none;
  stroke-width: 2.5;
  stroke-linecap: round;
  stroke-linejoin: round;
}

.new-land { fill: #f3e2b6b0; stroke: var(--ink); }
.new-water { fill: #9db8a8b0; stroke: var(--sea-ink); }
.new-patch { fill: #43290f40; stroke: var(--ink); }
.loose-stroke { stroke: var(--red-ink); stroke-width: 3; opacity: 0.8; }
.rubbing { stroke: #fff8e4b0; stroke-width: 34; }
.glow { stroke: #e8541c; stroke-width: 24; opacity: 0.35; }
.glow.wide { stroke-width: 52; }
.nib { stroke: var(--red-ink); visibility: hidden; }
.overlay:focus-visible .nib { visibility: visible; }

.invitation {
  position: absolute;
  inset: 42% 10% auto;
  color: var(--sea-ink);
  font: italic clamp(1rem, 2.2vw, 1.9rem) / 1.4 var(--font-heading);
  text-align: center;
  pointer-events: none;
}
