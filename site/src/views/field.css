/* The darker snow shows between the patches, and sets them apart. */
.field {
  grid-area: field;
  position: relative;
  aspect-ratio: 1;
  border-radius: 3%;
  background: #8298c6;
  box-shadow: 0 0 0 3px #8298c6, 0 10px 28px -10px rgb(27 42 74 / 0.6);
}

#board, .cells { position: absolute; inset: 0; width: 100%; height: 100% }

.cells {
  display: grid;
  grid-template: repeat(var(--width), 1fr) / repeat(var(--width), 1fr);
}

.cells button { min-width: 0; min-height: 0; border-radius: 16%; touch-action: manipulation }

/* The canvas draws the selection, which is where the focus is. */
.cells button[aria-current="true"] { outline: none; background: none }

@media (hover: hover) {
  .cells button:hover:not([aria-current="true"]) { background: rgb(40 72 184 / 0.07) }
}

/* High contrast leaves a canvas alone, so what's behind it and over it has to keep its look too. */
@media (forced-colors: active) {
  .field { forced-color-adjust: none }
  .cells button { border: 0 }
}
