.timeline { display: flex; flex-wrap: wrap; align-items: center; gap: 0.5rem 0.9rem; padding: 0.7rem 1rem 0.4rem }
.play { width: 2.9rem; height: 2.9rem; padding: 0; border: 0; border-radius: 50%; background: var(--peach); color: white; font-size: 1.2rem }
.play :global(svg) { fill: currentColor }
.now { display: grid; width: 11.5rem; margin: 0; line-height: 1.3; white-space: nowrap }
.now strong { font: 600 1.15rem var(--font-heading) }
.now span, small, .legend { color: var(--muted-foreground); font-size: 0.8rem }
.track { position: relative; flex: 99 1 max(17rem, var(--days) * 4.7rem); border-radius: 4px }
.track:has(:focus-visible) { outline: 2px solid var(--ring); outline-offset: 4px }
.days { display: flex; gap: 4px; cursor: ew-resize; touch-action: pan-y; user-select: none }
.day small { font-size: 0.75rem }
.day { flex: 1; min-width: 0; container-type: inline-size }
.bars { display: grid; grid-template: 2.2rem / repeat(var(--bars), minmax(0, 1fr)); align-items: end; gap: 2% }
.closed { grid-column: 1 / -1; display: grid; place-content: center; height: 100%; border-radius: 2px; background: var(--paper); color: var(--muted-foreground); font-size: min(0.75rem, 28cqi) }
.bar { min-height: 2px; border-radius: 2px 2px 0 0; background: var(--bar) }
.bar, .legend span { --bar: light-dark(#a9c9a4, #47704f) }
.bar.round, .legend .round { --bar: #f0a868 }
.bar.current { outline: 2px solid var(--foreground) }
.legend { display: flex; flex: 1 1 5.5rem; flex-wrap: wrap; gap: 0 1rem; margin: 0; white-space: nowrap }
.legend span::before { content: ""; display: inline-block; width: 0.6em; height: 0.8em; margin-right: 0.4em; background: var(--bar) }

/* The chart is what shows, and takes the pointer. The real slider lies over it to take the keys. */
input { position: absolute; inset: 0; width: 100%; height: 100%; margin: 0; opacity: 0; pointer-events: none }

/* Where there's no room for "Wednesday", the chart says "Wed". */
@container (max-width: 4.2rem) {
  .rest { display: none }
}
