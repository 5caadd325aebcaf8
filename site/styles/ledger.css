/* The cards under the picture, and the list of plans that they open. */
.ledger { display: grid; grid-template-columns: repeat(3, minmax(0, 1fr)); gap: 0.75rem }
.account { align-content: space-between; padding: 0.6rem 0.85rem; border-top: 3px solid var(--vow); line-height: 1.2 }
.account:hover { border-top-color: var(--vow) }

dialog.accounts { width: min(46rem, 94vw); max-width: none; height: min(42rem, 88dvh); align-content: start; background: var(--sheet) }
.accounts h2 { margin: 0; font: 600 1.5rem var(--serif) }
.accounts [role="tab"] { flex: 1; height: auto; padding-block: 0.4rem; white-space: normal }
.accounts ul { display: grid; gap: 0.9rem; margin: 0; padding: 0; list-style: none }
.accounts li { display: flex; gap: 0.8rem; margin: 0 }
.accounts li :is(strong, p) { margin: 0; font: 1.05rem / 1.35 var(--serif) }
.accounts li strong { font-weight: 700 }
.accounts li small { color: var(--faint) }
.accounts .broken strong { color: var(--faint); text-decoration: line-through }

@media (max-width: 36rem) {
  .ledger { grid-template-columns: minmax(0, 1fr); gap: 0.5rem }
}
