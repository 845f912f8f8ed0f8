.coach { display: grid; gap: 0.6rem; align-content: start }

p { margin: 0; line-height: 1.45 }
p.warning { margin-bottom: 0.35rem; color: var(--clash); font-weight: 600 }
