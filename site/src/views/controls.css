.controls { display: grid; gap: 0.5rem }

button { touch-action: manipulation }

.keys { display: grid; grid-template-columns: repeat(var(--width), 1fr) }
.keys button { min-width: 0; height: 3rem; margin: 0 3px; padding: 0; font-size: 1.4rem; font-weight: 600 }

.tools { display: flex; justify-content: space-between }
.tools button { padding-inline: 0.5rem }
