.prose { font-family: var(--font-serif); font-size: 1.1rem; line-height: 1.65; min-width: 0 }
p { max-width: none; margin: 0; white-space: pre-line; overflow-wrap: anywhere }
p + p { margin-block-start: .8em }
math { font-family: "STIX Two Math", "Cambria Math", "Latin Modern Math", "DejaVu Math TeX Gyre", math }
math[display=block] { margin-block: .5em; padding-block: .3em; overflow: auto hidden }
.function { padding-inline: .17em }
