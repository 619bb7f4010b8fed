#chart { grid-template-rows: auto 1fr auto; align-items: center }
svg { width: 100%; height: auto; fill: none; stroke-linecap: round; stroke-linejoin: round }
text { fill: var(--muted-foreground); font-size: 13px }
circle { fill: var(--sun); stroke: var(--ink); stroke-width: 3 }
.rule { stroke: #f5ecd0; stroke-width: 1.5 }
.rule.bold { stroke: #d3bf88 }
.area { fill: var(--sun); opacity: .3 }

.so-far { --line: #dd9008; stroke-width: 4 }
.expected { --line: var(--water); stroke-width: 4; stroke-dasharray: 1 9 }
.sprouting { --line: var(--leaf); stroke-width: 9 }
.sowing-flag { --line: var(--clay); fill: var(--clay); stroke-width: 2.5 }
.so-far, .expected, .sprouting, .sowing-flag { stroke: var(--line) }

.legend { display: flex; flex-wrap: wrap; justify-content: center; gap: .2rem 1.1rem; margin: 0; padding: 0; font-size: .85rem; list-style: none }
li { margin: 0 }
li::before { content: ""; display: inline-block; width: .7rem; height: .7rem; margin-right: .35rem; border-radius: 50%; background: var(--line) }

@media (max-width: 520px) {
  text { font-size: 20px }
}
