.replay { gap: 0.75rem 1.25rem }
.replay input { width: 9rem }
.replay p { flex: 1 1 18rem; max-width: none }

.groups { columns: 28rem; gap: 1rem }
.group { display: grid; grid-template-columns: minmax(0, 1fr) auto minmax(0, 1fr); align-items: center; gap: 0.5rem; margin-block-end: 1rem; break-inside: avoid }
.group svg { overflow: visible }

.titles { margin: 0; padding: 0; list-style: none }
.titles.left { text-align: right }
.titles li { display: grid; grid-template-columns: minmax(0, 1fr); align-content: center; height: 84px; margin: 0; line-height: 1.25 }
.titles a { display: -webkit-box; overflow: hidden; -webkit-box-orient: vertical; -webkit-line-clamp: 3; overflow-wrap: anywhere; hyphens: auto; font-weight: 500; color: inherit; text-decoration: none }
.titles a:hover { text-decoration: underline }
.titles small { overflow: hidden; text-overflow: ellipsis; white-space: nowrap; color: var(--muted-foreground) }

.arrow, .dot path { fill: none; stroke-linecap: round; stroke-linejoin: round }
.arrow { stroke: var(--tone); stroke-width: 1.75; transition: stroke 0.5s }
.dot circle { fill: color-mix(in oklab, var(--fill) 25%, var(--card)); stroke: var(--tone); stroke-width: 1.75; transition: fill 0.5s, stroke 0.5s }
.dot.is-standing circle { fill: var(--tone) }
.dot.is-vacant circle { fill: none; stroke-dasharray: 4 4 }
.dot path { stroke: var(--card); stroke-width: 2.5 }
.dot text { fill: var(--tone); font-weight: 600; text-anchor: middle; dominant-baseline: central }

@media (width < 30rem) {
  .titles small { font-size: inherit }
  .group { gap: 0.2rem; padding: 0.5rem; font-size: 0.75rem }
}
