.tracks {
  position: absolute;
  inset: 0;
  width: 100%;
  height: 100%;
  will-change: transform;
}

@media (prefers-reduced-motion: no-preference) {
  .treasure { animation: unearth 0.7s cubic-bezier(0.3, 2, 0.5, 1); }
}

@keyframes unearth {
  from { transform: scale(0); }
}
