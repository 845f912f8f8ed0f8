@import "stet/look";

@palette { color: #2848b8; gray: cool }

:root {
  color-scheme: light;

  --font-sans: ui-rounded, "Segoe UI", system-ui, sans-serif;
  --font-heading: "Iowan Old Style", Palatino, Georgia, serif;
  --radius: 12px;

  --ink: #1b2a4a;
  --pencil: #46557a;
  --snow: #fbfdff;
  --hint: #0a9a74;
  --clash: #c0263c;
  --thinner: #fbe3a1;
  --thinner-deep: #c98a08;
  --thicker: #b5d3f7;
  --thicker-deep: #3f7fd6;

  /* The board's size sets the scale of the whole scene. */
  --board: clamp(24rem, min(73dvh, 100vw - 31rem), 56rem);
  --sky: max(calc(var(--board) * 0.31), 9.5rem);
}

html, body { background: #d3e0f3 }

#sky { position: absolute; inset: 0 0 auto; z-index: -1; width: 100%; height: var(--sky) }

.thinner { --tint: var(--thinner); --deep: var(--thinner-deep) }
.thicker { --tint: var(--thicker); --deep: var(--thicker-deep) }

main {
  isolation: isolate;
  display: grid;
  grid-template:
    "header corner" var(--sky)
    "panel field" 1fr / 25rem var(--board);
  justify-content: center;
  align-items: start;
  column-gap: 2.5rem;
  min-height: 100dvh;
  padding-bottom: 1rem;
  color: var(--ink);
}

main > header { grid-area: header; padding-top: 1.25rem; color: var(--snow); text-shadow: 0 1px 8px #0a1230 }
h1 { margin: 0; font-size: 2.1rem; font-weight: 500 }
main > header p { margin: 0.25rem 0 0 }

.corner { grid-area: corner; justify-self: end; padding-top: 1rem }

/* A notice lies over the title, where it hides neither the board nor any button. */
.toasts { --toasts-inset: 0 auto auto 0.375rem; max-width: calc(100vw - 3.875rem) }

/* The middle card takes up the slack, so the one below stays put as its words change. */
.panel { grid-area: panel; display: grid; grid-template-columns: minmax(0, 1fr); gap: 0.75rem }
.panel:has(.coach) { grid-template-rows: auto 1fr auto; min-height: min(var(--board), 42rem) }

.panel > section {
  padding: 1rem;
  border-radius: 1rem;
  background: rgb(255 255 255 / 0.72);
  box-shadow: 0 6px 24px -12px rgb(27 42 74 / 0.45);
}

/* A phone has tighter cards and a shorter header, whether it's narrow or on its side. These two
   queries are those of the blocks below. */
@media (max-width: 56rem), (orientation: landscape) and (max-height: 34rem) and (min-width: 35rem) {
  main > header p { display: none }
  .corner { grid-area: header }
  .panel { gap: 0.5rem }
  .panel > section { padding: 0.625rem }
}

/* On a narrow screen, the cards go below the board. */
@media (max-width: 56rem) {
  :root {
    --board: min(100vw - 1.25rem, 38rem);
    --sky: calc(var(--board) * 0.16 + 3.75rem);
    --above-cards: 0.75rem;
  }

  main { grid-template: "header" var(--sky) "field" auto "panel" 1fr / var(--board) }
  main > header { padding-top: 0.75rem }
  .corner { padding-top: 0.6rem }
  h1 { font-size: 1.45rem }
  .panel { margin-top: var(--above-cards) }
}

/* On an upright phone, the board stops at the top of the window, and the cards scroll under it. If
   that would leave too little room for the tallest card, it goes on up until there's enough. */
@media (max-width: 56rem) and (orientation: portrait) {
  :root {
    /* That's the controls, which come to about 15.4rem on a touch screen. */
    --tallest-card: 16rem;
    --below-cards: 0.5rem;
    --card-room: calc(var(--above-cards) + var(--tallest-card) + var(--below-cards));

    /* The 3px keeps the board's rim in view. */
    --board-stop: min(3px, 100dvh - var(--board) - var(--card-room));
  }

  main { grid-template-rows: var(--sky) var(--board) 1fr }

  /* views/field.css comes after this sheet, so a bare `.field` would lose to its position. */
  main > .field { position: sticky; top: var(--board-stop); z-index: 1; grid-row-end: panel }

  /* What's scrolled to, or given the focus, comes out from under the board. */
  main > .panel * {
    scroll-margin-block: calc(var(--board-stop) + var(--board) + var(--above-cards)) var(--below-cards);
  }

  /* A win also leaves room for the sky, where the herd sets out from. */
  #finale { scroll-margin-top: calc(var(--sky) + var(--board) + var(--above-cards)) }
}

/* On a phone on its side, the cards scroll past a board that stays put under the herd. */
@media (orientation: landscape) and (max-height: 34rem) and (min-width: 35rem) {
  :root { --board: min(85dvh - 0.25rem, 100vw - 21.75rem); --sky: max(var(--board) * 0.16, 3.125rem) }

  main {
    grid-template:
      "header ." var(--sky)
      "panel field" 1fr / minmax(0, 28rem) var(--board);
    column-gap: 0.75rem;
    padding: 0 0.5rem;
  }

  #sky { height: calc(var(--sky) * 1.2) }
  main > header { padding-top: 0.5rem }
  .corner { padding-top: 0.25rem }
  h1 { font-size: 1.3rem }
  .panel { margin: 0.5rem 0 }
  .panel .controls .marks button { font-size: min(0.875rem, 2.1vw) }
  .toast { padding-block: 0.125rem }

  /* As above, `main >` is there to outrank views/field.css. */
  main > .field { position: sticky; top: var(--sky) }
}
