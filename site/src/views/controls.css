.controls { display: grid; gap: 0.5rem; scroll-margin: 0.5rem }

button { touch-action: manipulation }

.strike-out { justify-self: start; margin: -0.375rem 0; padding: 0.375rem 3px; font-size: 0.875rem; touch-action: manipulation }

.keys { display: grid; grid-template-columns: repeat(var(--width), 1fr) }
.keys button { min-width: 0; height: 3rem; margin: 0 3px; padding: 0; font-size: 1.4rem; font-weight: 600 }

.tools { display: flex; justify-content: space-between }
.tools button { font-size: min(0.875rem, 3.8vw) }
.tools .ghost { padding-inline: 0.5rem }

.keys button, .marks button {
  border: 1px solid color-mix(in srgb, var(--deep) 55%, transparent);
  background: var(--tint);
  color: var(--ink);
  transition: background-color 120ms;
}

:is(.keys, .marks) button:hover:enabled { background: color-mix(in srgb, var(--tint) 82%, var(--deep)) }

.marks { display: grid; grid-template-columns: 1fr 1fr; gap: 6px; margin: 0 3px }
.marks button { min-width: 0; min-height: 2.6rem; padding-inline: 0.25rem; font-size: min(0.875rem, 3.4vw) }
:is(.keys, .marks) button[aria-pressed="true"] { box-shadow: inset 0 0 0 2.5px var(--deep) }

/* A key that strikes has a slash through it, as its number will on the board. */
.controls .keys.striking button {
  border: 1px dashed var(--ink);
  background-image: linear-gradient(135deg, transparent calc(50% - 1.5px), var(--pencil) 0 calc(50% + 1px), transparent 0);
  background-position: center;
  background-size: 1.4rem 1.4rem;
  background-repeat: no-repeat;
  font-weight: 400;
}

/* The real slider is clear, and lies over a track and a thumb that are drawn to match it. */
.slider {
  --key: calc(100% / var(--width));
  --at: calc(var(--key) * var(--threshold));
  --thumb: 4rem;

  position: relative;
  height: 2.5rem;
  background: linear-gradient(to right, var(--thinner-deep) var(--at), var(--thicker-deep) 0)
    center / calc(100% - 6px) 6px no-repeat;
}

.slider input {
  position: absolute;
  inset: 0 auto 0 calc(var(--key) - var(--thumb) / 2);
  width: calc(100% - 2 * var(--key) + var(--thumb));
  height: 100%;
  margin: 0;
  appearance: none;
  opacity: 0;
  cursor: ew-resize;
}

.slider input::-webkit-slider-thumb { appearance: none; width: var(--thumb); height: 2.5rem }
.slider input::-moz-range-thumb { width: var(--thumb); height: 2.5rem; border: 0 }

.thumb {
  position: absolute;
  top: 50%;
  left: var(--at);
  width: var(--thumb);
  translate: -50% -50%;
  border-radius: 1rem;
  background: var(--ink);
  color: var(--snow);
  font-weight: 700;
  line-height: 2rem;
  text-align: center;
  pointer-events: none;
}

.thumb::before {
  content: "";
  position: absolute;
  bottom: 100%;
  left: calc(50% - 1px);
  width: 2px;
  height: 3.9rem;
  background: var(--ink);
}

.thumb::after {
  content: "‹ ›";
  position: absolute;
  inset: 0 0.45rem 2px;
  font-weight: 400;
  line-height: 1.9rem;
  text-align-last: justify;
  opacity: 0.7;
}

.slider input:focus-visible + .thumb { outline: 3px solid var(--ring); outline-offset: 2px }

/* High contrast would drop the backgrounds that the slider is drawn with, so it takes that mode's colors itself. */
@media (forced-colors: active) {
  .slider { forced-color-adjust: none; background-image: linear-gradient(CanvasText, CanvasText) }
  .thumb { background: ButtonFace; color: ButtonText; box-shadow: inset 0 0 0 2px ButtonText }
  .thumb::before { background: CanvasText }
  .slider input:focus-visible + .thumb { outline-color: Highlight }
}
