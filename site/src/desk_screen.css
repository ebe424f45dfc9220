/* The time stays in view, just under the top bar, while the paper scrolls. */
.clock { position: sticky; inset-block-start: 3.25rem; z-index: 1; display: flex; align-items: center; gap: .5rem; max-width: none; padding-block: .5rem; background: var(--background) }
.question { --gap: .75rem }
.question small { font-weight: 400 }
.slip { display: grid; grid-template-columns: minmax(0, 1fr) auto; gap: .5rem; align-items: start }
.slip input { width: 100% }
.slip > :nth-child(n + 3) { grid-column: 1 }  /* Clear is kept from under Save, where a thumb could slip. */
.given { margin: 0; overflow-wrap: anywhere }
