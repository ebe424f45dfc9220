.welcome { display: grid; align-content: center; align-items: center; gap: 2rem 4rem; max-width: 62rem; min-height: 90dvh; margin-inline: auto; padding: 1.5rem }
h1 { margin-block: .5rem; font-size: clamp(1.9rem, 4vw, 2.8rem); line-height: 1.15 }
p { display: flex; align-items: center; gap: .75rem; color: var(--muted-foreground); font-size: 1rem }
p :global(svg) { flex: none; color: var(--primary-text) }
@media (min-width: 52rem) {
  .welcome { grid-template-columns: 1fr 24rem }
}
