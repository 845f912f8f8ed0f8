.lineup { display: flex; justify-content: center; gap: 4px; margin: 0; padding: 0; list-style: none }
.lineup li { flex: 0 1 4.4rem; display: grid; justify-items: center; align-content: start; min-width: 0; margin: 0 }

.seat {
  width: 100%;
  border: 1px solid color-mix(in srgb, var(--deep) 55%, transparent);
  border-radius: 0.5rem;
  background: var(--tint);
  font-size: min(0.7rem, 2.7vw);
  line-height: 2rem;
  text-align: center;
}

.seat.undecided { border: 1px dashed var(--pencil); background: var(--snow); color: var(--pencil) }

.middle {
  display: flex;
  align-items: center;
  gap: 0.2rem;
  padding: 0 0.55rem;
  border-radius: 0 0 0.6rem 0.6rem;
  background: var(--ink);
  color: var(--tint);
  font-weight: 700;
  line-height: 1.4rem;
}

svg { display: inline; width: 1em; height: 1em; fill: currentColor; vertical-align: -0.12em }
