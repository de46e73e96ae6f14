.cutaway { display: grid; grid-template-columns: minmax(0, 1fr) auto; align-items: center; gap: 0.5rem; padding: 0.4rem 0.8rem; border-radius: 10px; background: var(--paper) }
svg { width: 100%; height: 10rem }
dl { display: block; margin: 0; line-height: 1.2 }
dt { margin: 0; color: var(--muted-foreground); font-size: 0.75rem }
dd { margin: 0 0 0.35rem; font-weight: 600 }
text { font-size: 38px }
.walls { fill: none; stroke: #c89a5c; stroke-width: 12; stroke-linejoin: round }
.riser { fill: #35604a }
.riser-name { fill: white; text-anchor: middle }
.line { stroke: currentColor; stroke-width: 5; stroke-dasharray: 16 10 }
.full { color: var(--primary-text); fill: currentColor }
.crush { color: var(--destructive); fill: currentColor }
