.coach { display: grid; gap: 0.6rem; align-content: start }

p { margin: 0; line-height: 1.45 }
p.warning { color: var(--clash); font-weight: 600 }

.coach.advising { outline: 2px solid var(--hint) }
.coach button { justify-self: end; background: #07785a; color: white }
