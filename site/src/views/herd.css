#herd { position: absolute; inset: -20% 0 0; width: 100%; height: 120%; pointer-events: none }
