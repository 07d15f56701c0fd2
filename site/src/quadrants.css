svg { flex: none; width: 15.5rem; height: auto }
text { fill: var(--muted-foreground); font-size: 12px; text-anchor: middle }
rect { fill: var(--muted); stroke: var(--card); stroke-width: 3 }
.chosen rect { fill: color-mix(in srgb, var(--tone) 20%, var(--card)) }
.chosen text { fill: var(--tone); font-size: 14px; font-weight: 700 }
circle { fill: var(--tone); stroke: var(--card); stroke-width: 2 }
