.paper { --gap: 2rem; padding: clamp(1rem, 5vw, 3.5rem) }
.paper > hgroup { padding-block-end: 1.5rem; border-block-end: 3px double var(--border); text-align: center }
.paper > hgroup > * { max-width: none }
.question { --gap: .5rem; break-inside: avoid }
.question small { font-weight: 400 }
.ordered { display: grid; flex: 1; min-width: 0 }

@media print {
  .desk { display: block }
  .tools { display: none }
  .paper { padding: 0; border: 0; box-shadow: none }
}
