.grout { stroke: #b9a47c; stroke-opacity: 0.2; stroke-width: 1.5 }
.floor { fill: #d3b995 }
.skirting { fill: #b59a73 }
.awning { fill: #d9553b }
.awning.pale { fill: #fff6e6 }
.awning-shadow, .ground-shadow { fill: #3a2510; opacity: 0.16 }
.paint { fill: #2f5d46 }
.dark-paint { fill: #214434 }
.legs { stroke: #214434; stroke-width: 20 }
.handle { stroke: #9a7040; stroke-width: 11; stroke-linecap: round }
.sign { fill: #f1dca7; font: italic 24px var(--font-heading); letter-spacing: 2px; text-anchor: middle }
.wheel { fill: none; stroke: #b9452f; stroke-width: 4 }
.wheel circle { stroke-width: 10 }
.clock { stroke: #214434; stroke-width: 2.5; stroke-linecap: round }
.clock circle { fill: #fffdf8; stroke-width: 5 }
.clock .mark { stroke-width: 1.5 }
.hour-hand { stroke: #d9553b; stroke-width: 5 }
