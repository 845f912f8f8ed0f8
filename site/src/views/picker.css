.picker { display: grid; gap: 0.5rem }

.sizes { display: flex; flex-wrap: wrap; align-items: center; justify-content: space-between; gap: 0.25rem }
.sizes button, .ghost { padding-inline: min(0.6rem, 1.7vw); font-size: min(0.875rem, 3.8vw) }
.ghost { justify-self: end; margin-block: -0.25rem }

.trail { display: flex; flex-wrap: wrap; align-items: center; gap: 0.25rem }
.trail > span { margin-right: 0.25rem }

.trail button {
  display: flex;
  flex: 1;
  align-items: center;
  justify-content: center;
  gap: 0;
  width: auto;
  min-height: 2rem;
  padding: 0 0.15rem;
  border-radius: 1rem;
}

.trail button:hover { background: rgb(40 72 184 / 0.08) }
.trail button.solved { background: #d3e8b8; color: #27461f }
.trail button[aria-current="true"] { box-shadow: inset 0 0 0 2px var(--ink); font-weight: 700 }
.trail :global(svg) { width: 0.8em; height: 0.8em }
