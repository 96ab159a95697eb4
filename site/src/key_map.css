.key-map { overflow-x: auto }
svg { max-width: none }
text { fill: var(--foreground) }

.branch path {
  fill: none;
  stroke: color-mix(in srgb, var(--muted-foreground) 45%, var(--card));
  stroke-width: 1.5;
}
.branch text { fill: var(--muted-foreground); font-size: 11px }
.branch.misleads path { stroke: var(--astray); stroke-width: 2.5 }
.branch.misleads text { fill: var(--astray) }

.fork { text-decoration: none }
.fork circle { fill: var(--card); stroke: var(--primary); stroke-width: 2 }
.fork:hover circle { stroke-width: 4 }
.fork-number { font-size: 13px; font-weight: 700; text-anchor: middle }
.fork-rate { fill: var(--astray); font-size: 13px; font-weight: 700 }
.fork-stuck { font-size: 11px }
.fork.untested circle { stroke: var(--muted-foreground); stroke-dasharray: 3 3 }
.fork.misleads circle { fill: var(--astray); stroke: var(--astray) }
.fork.misleads .fork-number { fill: var(--card) }
