@import "stet/look";

/* Fountain-pen blue on warm paper. */
@palette { color: #2f4a9e; gray: warm }

:root {
  --font-serif: "Iowan Old Style", Charter, "Palatino Linotype", Georgia, "DejaVu Serif", serif;
  --font-heading: var(--font-serif);
}

.brand { font-family: var(--font-serif); font-size: 1.2rem }
.me { display: flex; align-items: center; gap: .5rem; color: inherit; text-decoration: none }
.short-form { max-width: 28rem }

/* A main column with a narrower one beside it, which goes below on a small screen. */
.with-aside { display: grid; gap: 1.5rem 2rem; grid-template-columns: minmax(0, 1fr); align-items: start }
@media (min-width: 60rem) {
  .with-aside { grid-template-columns: minmax(0, 1fr) 20rem }
}

/* Signing in */
.lobby { padding-block-start: 8vh }
.lobby > .brand { display: flex; align-items: center; justify-content: center; gap: .5rem; font-size: 2rem; text-decoration: none }
.sign-in { width: 100%; max-width: 24rem; margin-inline: auto }
.signed-out { visibility: hidden }
.sign-in-again { width: 26rem; border: 0; background: none; box-shadow: none }
.sign-in-again[open] { display: grid; gap: 1rem }
.sign-in-again > .row { order: -1 }
.sign-in-again::backdrop { background: var(--background) }
fieldset[name=code] { display: contents }
