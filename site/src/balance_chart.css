figure { margin: 0; font-size: 0.8rem; color: var(--muted-foreground) }
figcaption { gap: 0.25rem 1.25rem }

.key { display: inline-flex; align-items: center; gap: 0.4rem }
.key::before { content: ""; width: 1.1rem }
.key.past::before { height: 2px; background: linear-gradient(to right, var(--surplus) 50%, var(--shortfall) 50%) }
.key.dashed::before { border-top: 2px dashed var(--primary-text) }
.key.crossing::before, .dot { width: 9px; height: 9px; border: 2px solid var(--primary-text); border-radius: 50%; background: var(--background) }

.plot { position: relative; height: clamp(13rem, 28vw, 18rem); margin: 2.25rem 1rem 1.75rem 3rem; direction: ltr; white-space: nowrap }
.plot > * { position: absolute }

.level { left: 0; right: 0; border-top: 1px solid var(--border) }
.level span { position: absolute; right: calc(100% + 0.5rem); translate: 0 -50%; font-variant-numeric: tabular-nums }
.level.zero { border-color: var(--muted-foreground); color: var(--foreground); font-weight: 600 }
.date { top: calc(100% + 0.5rem); translate: -50% }

svg { left: 0; width: 100% }
.above { top: 0; color: var(--surplus) }
.below { bottom: 0; color: var(--shortfall) }
.suggestion { top: 0; height: 100%; color: var(--primary-text); stroke-dasharray: 5 4 }
polygon { fill: currentColor; opacity: 0.14 }
polyline { fill: none; stroke: currentColor; stroke-width: 2.25; stroke-linejoin: round; vector-effect: non-scaling-stroke }

.marker { top: 0; bottom: 0; border-left: 1px solid }
.marker span { position: absolute; right: 0.4rem }
.marker.early span { right: auto; left: 0.4rem }
.today { border-left-style: dotted }
.today span { bottom: 0.15rem }
.deadline { top: -1.4rem; color: var(--foreground); font-weight: 600 }

.dot { translate: -50% -50% }
.dot.latest { width: 12px; height: 12px; background: var(--primary-text); box-shadow: 0 0 0 4px color-mix(in srgb, var(--primary-text) 22%, transparent) }
.day { top: 0; bottom: 0; translate: -50% }
.day:hover { background: color-mix(in srgb, var(--foreground) 8%, transparent) }

@media (max-width: 40rem) {
  figure { padding-inline: 0.75rem; font-size: 0.72rem }
}
