.opener { border-color: rgb(255 255 255 / 0.35); background: rgb(10 18 48 / 0.5); color: var(--snow) }
.opener:hover { background: rgb(10 18 48 / 0.85) }

.help { width: 35rem; color: var(--ink) }

h2 { font-family: var(--font-heading); font-size: 1.7rem; font-weight: 500; outline: none }
p, li { line-height: 1.5 }
.help :global(.lineup) { margin-bottom: 0.75rem }

.two-rows { display: grid; grid-template: 3.5rem 3.5rem / repeat(4, minmax(0, 4.5rem)); justify-content: center; gap: 2px; margin-bottom: 0.75rem }
.two-rows > div { position: relative; display: grid; place-items: end center; padding-bottom: 0.4rem; border: 1px solid #c3cde2; border-radius: 0.4rem; background: var(--snow) }
.two-rows > .patch { border: 2px solid var(--hint); background: #dff3ec }
.two-rows b { position: absolute; inset: 0 auto auto 0; padding: 0 0.3rem; border-radius: 0.25rem 0; background: var(--ink); color: var(--snow); font-size: 0.75rem }
.two-rows span { font-size: 0.8rem; white-space: nowrap }
.two-rows .ringed { padding: 0 0.4rem; border: 2px solid var(--hint); border-radius: 0.4rem }

@media (max-width: 56rem), (max-height: 34rem) {
  .opener span { display: none }
}
