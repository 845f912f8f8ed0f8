.opener { border-color: rgb(255 255 255 / 0.35); background: rgb(10 18 48 / 0.5); color: var(--snow) }
.opener:hover { background: rgb(10 18 48 / 0.85) }

.help { width: 35rem; color: var(--ink) }

h2 { font-family: var(--font-heading); font-size: 1.7rem; font-weight: 500; outline: none }
p, li { line-height: 1.5 }
.help :global(.lineup) { margin-bottom: 0.75rem }

@media (max-width: 56rem), (max-height: 34rem) {
  .opener span { display: none }
}
