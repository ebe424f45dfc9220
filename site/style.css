@import "stet/look";

/* Fountain-pen blue on warm paper. */
@palette { color: #2f4a9e; gray: warm }

:root {
  --font-serif: "Iowan Old Style", Charter, "Palatino Linotype", Georgia, "DejaVu Serif", serif;
  --font-heading: var(--font-serif);
}

.brand { display: flex; align-items: center; gap: .6rem; font: 700 1.2rem var(--font-serif); text-decoration: none }
.waiting { background: var(--primary); color: var(--primary-foreground) }
.me { display: flex; align-items: center; gap: .5rem; color: inherit; text-decoration: none }
.full-width, .alert { max-width: none }
h1, dialog h2, .alert { overflow-wrap: anywhere }  /* These may have a long email address. */
.short-form { max-width: 28rem }

/* A main column with a narrower one beside it, which goes below on a small screen. */
.with-aside { display: grid; gap: 1.5rem 2rem; grid-template-columns: minmax(0, 1fr); align-items: start }
@media (min-width: 60rem) {
  .with-aside { grid-template-columns: minmax(0, 1fr) 20rem }
}

.back { display: inline-flex; align-items: center; gap: .35rem; color: var(--muted-foreground); text-decoration: none }
.back:hover { color: var(--foreground) }
.reading-column { --gap: 1.25rem; width: 100%; max-width: 46rem; margin-inline: auto }
.top-aligned { align-items: start }
.filters { --gap: 1rem; margin-block-start: 1.5rem }
.search { max-width: 18rem }
dialog [role=combobox] { width: 100% }

@media print {
  .shell > header, .back { display: none }
}

/* Families, as cards that list their problems */
.cards { display: grid; gap: 1rem; grid-template-columns: repeat(auto-fill, minmax(min(21rem, 100%), 1fr)) }
.family { --gap: .5rem; align-content: start }
.family > header { display: flex; align-items: baseline; justify-content: space-between; gap: .75rem; margin: 0 }
.family > footer { display: flex; justify-content: start; align-items: center; gap: .6rem; margin-block-start: auto; color: var(--muted-foreground); font-size: .85rem }
h2 a, h3 a, .problem-links a { color: inherit; text-decoration: none }
h2 a:hover, h3 a:hover { text-decoration: underline }
.problem-links { margin: 0 -.5rem; padding: 0; list-style: none }
.problem-links li { position: relative; display: flex; align-items: center; gap: .6rem; margin: 0; padding: .5rem; border-radius: var(--radius) }
.problem-links li:hover { background: var(--muted) }
.problem-links a { flex: 1; min-width: 0 }
.problem-links a::after { content: ""; position: absolute; inset: 0 }
.problem-links small { white-space: nowrap }

/* Problems and solutions */
.statement, .solution { align-content: start }
.solution { background: color-mix(in oklab, var(--primary) 5%, var(--card)) }
.answer strong { font-family: var(--font-serif); font-size: 1.15rem; overflow-wrap: anywhere }
.editor { --gap: 2rem; --column-width: 22rem; align-items: start }
.editor > .stack { --gap: 1rem }
.editor textarea[required] { min-height: 8rem }
.pair { display: grid; gap: 1rem; grid-template-columns: minmax(0, 1fr) 7rem }

/* A student's problem */
.exercise .card { padding: clamp(1rem, 3vw, 1.75rem) }
.answer-form { margin-block-start: .5rem }
.answer-form [role=timer] { align-self: center; font-variant-numeric: tabular-nums }
.earlier-tries .badge { height: auto; font-size: inherit; white-space: normal; overflow-wrap: anywhere }
.envelope { display: flex; flex-wrap: wrap; align-items: center; gap: 1rem; padding: 1.25rem clamp(1rem, 3vw, 1.75rem); border: 1.5px dashed var(--input); border-radius: calc(var(--radius) * 1.5) }
.envelope > svg { width: 1.75rem; height: 1.75rem; color: var(--muted-foreground) }
.envelope > div { flex: 1 1 14rem }
.envelope p { color: var(--muted-foreground) }
.envelope.unlocked { border-color: var(--primary-text) }
.envelope.unlocked > svg { color: var(--primary-text) }

/* Contests */
a.contest { color: inherit; text-decoration: none }
a.contest:hover { border-color: var(--primary-text) }
.stage > p { flex: 1 1 12rem }
.marked { overflow-wrap: anywhere }
.time-left { font-weight: 600; font-variant-numeric: tabular-nums; white-space: nowrap }
.planner { display: grid; gap: 1.5rem 2rem; grid-template-columns: minmax(0, 1fr); align-items: start }
@media (min-width: 52rem) {
  .planner { grid-template-columns: 17rem minmax(0, 1fr) }
}

/* Signing in */
.lobby { padding-block-start: 8vh }
.sign-in { width: 100%; max-width: 24rem; margin-inline: auto }
.signed-out { visibility: hidden }
.sign-in-again { width: 26rem; border: 0; background: none; box-shadow: none }
.sign-in-again[open] { display: grid; gap: 1rem }
.sign-in-again > .row { order: -1 }
.sign-in-again::backdrop { background: var(--background) }
fieldset[name=code] { display: contents }
