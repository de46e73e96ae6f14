.target { cursor: pointer; outline: none }
.edge { fill: transparent; stroke: transparent; stroke-width: 3.5; stroke-linejoin: round; transition: stroke 0.15s }
.target:hover .edge { stroke: rgb(255 255 255 / 0.7) }
.target[aria-pressed=true] .edge { stroke: white; filter: drop-shadow(0 0 2px rgb(0 0 0 / 0.7)) }
.target:focus-visible :is(.edge, circle) { stroke: #1560d4 }
.slate rect { fill: #272b29; stroke: #8a6236; stroke-width: 2 }
.slate text { fill: #fbf7ec; font: italic 15px var(--font-heading); text-anchor: middle }
.slate tspan { fill: #ffd78a; font: 700 15px var(--font-sans) }
.target[aria-pressed=true] .slate rect { stroke: white }
.pin circle { fill: #ffc233; stroke: white; stroke-width: 2.5 }
.pin path { stroke: #3a2510; stroke-width: 3.5; stroke-linecap: round }
.add circle { fill: #fffdf8; stroke: #214434; stroke-width: 2 }
.add:hover circle { fill: #ffd78a }
.add path { stroke: #214434; stroke-width: 3; stroke-linecap: round }
