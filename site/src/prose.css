.prose { font-family: var(--font-serif); font-size: 1.1rem; line-height: 1.65; min-width: 0 }
p { max-width: none; margin: 0; white-space: pre-line; overflow-wrap: anywhere }
p + p { margin-block-start: .8em }
math { font-family: "STIX Two Math", "Cambria Math", "Latin Modern Math", "DejaVu Math TeX Gyre", math }
.function { padding-inline: .17em }

/* A long formula is in parts, which wrap as words do. A part only wraps inside if it's wider than a line. */
.parts { display: inline-block; direction: ltr; unicode-bidi: isolate }
.parts.flowing { display: inline }
.parts.own-line { display: block; text-align: center }
.parts math { margin-block: .1em }
.own-line math { math-style: normal }
math[display=block], .own-line { margin-block: .5em; padding-block: .3em }

/* One piece may still be too wide. Paper can't be scrolled, so there the browser shrinks the page. */
@media screen {
  .prose { overflow: auto hidden }
}
