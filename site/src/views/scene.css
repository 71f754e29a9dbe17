.scene {
  position: absolute;
  inset: 0;
  width: 100%;
  height: 100%;
  background: var(--well);
  user-select: none;
}

@media (prefers-reduced-motion: no-preference) {
  .table { transition: transform 70ms linear }
}
