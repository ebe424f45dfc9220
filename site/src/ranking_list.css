ol { display: grid; gap: .75rem; margin: 0; padding: 0; list-style: none }
select { width: auto; flex: none }
.ranked { display: grid; grid-template-columns: 2rem minmax(0, 1fr); gap: .75rem; align-items: baseline; margin: 0 }
.ranked > .stack { --gap: .55rem }
.place { color: var(--muted-foreground); font: 1.5rem var(--font-serif); text-align: center }
h3 { font-size: 1.1rem }
.fresh { color: var(--muted-foreground); white-space: nowrap }
.fresh strong { color: var(--foreground); font-size: 1.3rem }
.bar { height: .45rem; overflow: hidden; border-radius: 1rem; background: color-mix(in oklab, #e0a020 40%, var(--card)) }
.bar > div { height: 100%; background: var(--primary); transition: width .3s }
.who { display: flex; gap: .5rem; overflow-wrap: anywhere }
.who :global(svg) { flex: none; margin-block-start: .15em }
.choice { max-width: 100%; white-space: normal }
.choice em { font-weight: 400; opacity: .8 }
.choice[aria-pressed=true] { border-color: transparent; background: var(--primary); color: var(--primary-foreground) }
.offer { display: inline-flex; align-items: center; max-width: 100% }
.offer .choice { flex: 0 1 auto }
.reading { --gap: .4rem; padding: .75rem 1rem; border-radius: var(--radius); background: var(--muted) }
