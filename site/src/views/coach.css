.coach { display: grid; gap: 0.6rem; align-content: center; scroll-margin: 0.5rem }

p { margin: 0; line-height: 1.45 }
p.warning { color: var(--clash); font-weight: 600 }

.coach.advising { outline: 2px solid var(--hint) }
.coach button { justify-self: end; background: #07785a; color: white }
p.welcome { padding-bottom: 0.6rem; border-bottom: 1px solid rgb(27 42 74 / 0.15) }
