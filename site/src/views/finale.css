.finale { display: grid; gap: 1rem }

h2 { margin: 0 0 0.4rem; font-family: var(--font-heading); font-size: 2rem; font-weight: 500 }
p { margin: 0; font-size: 1rem; line-height: 1.5 }
[tabindex="-1"] { outline: none }
