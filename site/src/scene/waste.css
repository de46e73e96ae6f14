path { fill: #6f6259 }
rect { fill: #53483f }
text { fill: #fbf7ec; font: italic 15px var(--font-heading); text-anchor: middle }
.tally { fill: #ffd78a; font: 700 18px var(--font-sans) }
