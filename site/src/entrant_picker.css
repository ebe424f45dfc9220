.classes { max-height: 60vh; overflow-y: auto; margin: -.25rem; padding: .25rem }
label { padding: .3rem 0 .3rem 1.5rem; font-weight: 400; overflow-wrap: anywhere }
label.whole-class { padding-inline-start: 0; font-weight: 600 }
@media (min-width: 52rem) {
  .entrants { position: sticky; top: calc(var(--look-bars) + 1rem) }
}
